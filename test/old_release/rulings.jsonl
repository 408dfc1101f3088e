{"id":"066466986f80b03636a6e17afe3b4366","submitted_by":"sara","submitted_at":"2027-01-06T13:21:07.150271Z","judged_on":"2027-01-06","product_id":"fan","product_code":"841451","destination":"IN","customs_value":100.00,"standard_duty":{"rate":20.00,"amount":20.00},"duty":{"rate":0.00,"amount":0.00},"agreement":"india","verdicts":[{"agreement":"india","outcome":"qualifies","origin":"AE","duty":{"rate":0.00,"amount":0.00},"missed_duty":null,"blockers":[],"assemblies":[{"id":"fan","origin":"AE","rule_code":"84","rule":{"min_local_share":40.00,"needs":"both","rate":0.00},"value":100.00,"local_value":40.00,"local_share":40.00,"meets_share":true,"shortfall":0.00,"meets_code_change":null}]}],"product":{"kind":"assembled","id":"fan","code":"841451","work_cost":40.00,"parts":[{"kind":"bought","id":"part","code":"841451","cost":60.00}]}}
{"id":"066466986f8c68a1342588a41a98fd7c","submitted_by":"sara","submitted_at":"2027-01-06T13:21:07.153288Z","judged_on":"2027-01-06","product_id":"fan","product_code":"841451","destination":"IN","customs_value":100.00,"standard_duty":{"rate":20.00,"amount":20.00},"duty":{"rate":0.00,"amount":0.00},"agreement":"india","verdicts":[{"agreement":"india","outcome":"qualifies","origin":"AE","duty":{"rate":0.00,"amount":0.00},"missed_duty":null,"blockers":[],"assemblies":[{"id":"fan","origin":"AE","rule_code":"84","rule":{"min_local_share":40.00,"needs":"both","rate":0.00},"value":100.00,"local_value":40.00,"local_share":40.00,"meets_share":true,"shortfall":0.00,"meets_code_change":null}]}],"product":{"kind":"assembled","id":"fan","code":"841451","work_cost":40.00,"parts":[{"kind":"bought","id":"part","code":"850110","cost":60.00}]}}
{"id":"066466986f9c08b15d14a23891a75961","submitted_by":"sara","submitted_at":"2027-01-06T13:21:07.157268Z","judged_on":"2027-01-06","product_id":"fan","product_code":"841451","destination":"IN","customs_value":100.00,"standard_duty":{"rate":20.00,"amount":20.00},"duty":{"rate":0.00,"amount":0.00},"agreement":"india","verdicts":[{"agreement":"india","outcome":"qualifies","origin":"AE","duty":{"rate":0.00,"amount":0.00},"missed_duty":null,"blockers":[],"assemblies":[{"id":"fan","origin":"AE","rule_code":"84","rule":{"min_local_share":40.00,"needs":"both","rate":0.00},"value":100.00,"local_value":100.00,"local_share":100.00,"meets_share":true,"shortfall":0.00,"meets_code_change":null}]}],"product":{"kind":"assembled","id":"fan","code":"841451","work_cost":10.00,"parts":[{"kind":"bought","id":"part","code":"850110","cost":90.00,"declaration":{"supplier":" ","origin":"AE","valid_from":"2026-01-01","valid_until":"2099-12-31"}}]}}
