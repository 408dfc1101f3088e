{"id":"0668a13e09c538b2a9384268a156b74e","submitted_by":"carl","submitted_at":"2027-03-01T09:00:00.115402Z","judged_on":"2027-03-01","product_id":"fan","product_code":"841451","destination":"IN","customs_value":100.00,"standard_duty":{"rate":20.00,"amount":20.00},"duty":{"rate":0.00,"amount":0.00},"agreement":"india","verdicts":[{"agreement":"india","outcome":"qualifies","origin":"AE","duty":{"rate":0.00,"amount":0.00},"missed_duty":null,"blockers":[],"assemblies":[{"id":"fan","origin":"AE","rule_code":"84","rule":{"min_local_share":40.00,"needs":"both","rate":0.00},"value":100.00,"local_value":50.00,"local_share":50.00,"meets_share":true,"shortfall":0.00,"meets_code_change":null}]}],"product":{"kind":"assembled","id":"fan","code":"841451","work_cost":10.00,"parts":[{"kind":"bought","id":"motor","code":"850110","cost":40.00,"declaration":{"supplier":"Gulf Motors","origin":"AE","valid_from":"2027-02-19","valid_until":"2027-03-31"}},{"kind":"bought","id":"blades","code":"841490","cost":50.00}]}}