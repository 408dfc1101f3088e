{"id":"066468b7230d407064dacb0202ee5ab2","submitted_by":"carl","submitted_at":"2027-01-06T15:52:52.168614Z","judged_on":"2027-01-06","product_id":"fan","product_code":"841451","destination":"IN","customs_value":100.00,"standard_duty":{"rate":20.00,"amount":20.00},"duty":{"rate":20.00,"amount":20.00},"agreement":null,"declarations_used":[],"evidence_until":null,"verdicts":[{"agreement":"india","outcome":"not_originating","origin":null,"duty":{"rate":20.00,"amount":20.00},"missed_duty":{"rate":0.00,"amount":0.00},"blockers":[{"id":"fan","reason":"rule_not_met","assembly":null,"prevents":["origin"]},{"id":"blades","reason":"no_declaration","assembly":"fan","prevents":["code_change"]}],"assemblies":[{"id":"fan","origin":null,"rule_code":"84","rule":{"code_change":"heading","needs":"both","rate":0.00},"value":100.00,"local_value":30.00,"local_share":30.00,"meets_share":null,"shortfall":null,"meets_code_change":false}]}],"product":{"kind":"assembled","id":"fan","code":"841451","work_cost":30.00,"parts":[{"kind":"bought","id":"motor","code":"850110","cost":60.00},{"kind":"bought","id":"blades","code":"841490","cost":10.00}]}}