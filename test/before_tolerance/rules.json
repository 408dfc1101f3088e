{"items":[{"code":"84","code_change":"heading","needs":"both","rate":0.00}],"next":null}