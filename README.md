# Country of Origin Rulings

An HTTP service that follows an assembled product's parts to decide whether it qualifies for lower import duty under each stored trade agreement.
