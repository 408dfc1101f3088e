{"destination":"IN","product":{"kind":"assembled","id":"fan","code":"841451","work_cost":10.00,"parts":[{"kind":"bought","id":"motor","code":"850110","cost":40.00,"declaration":{"supplier":"Gulf Motors","origin":"AE","valid_from":"2027-02-19","valid_until":"2027-03-31"}},{"kind":"bought","id":"blades","code":"841490","cost":50.00}]}}