{"items":[{"id":"0668a13e09c538b2a9384268a156b74e","submitted_by":"carl","submitted_at":"2027-03-01T09:00:00.115402Z","judged_on":"2027-03-01","product_id":"fan","product_code":"841451","destination":"IN","customs_value":100.00,"standard_duty":{"rate":20.00,"amount":20.00},"duty":{"rate":0.00,"amount":0.00},"agreement":"india"}],"next":null}