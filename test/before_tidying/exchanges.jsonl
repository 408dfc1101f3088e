{"caller":"carl","method":"POST","path":"/declarations","key":"expired","body":"{\"supplier\":\"W\",\"origin\":\"AE\",\"valid_from\":\"2027-02-19\",\"valid_until\":\"2027-02-28\",\"part_numbers\":[\"M-1\"]}","status":201,"reply":"{\"id\":\"0668a13e09c538b2a9384268a156b74e\",\"supplier\":\"W\",\"origin\":\"AE\",\"valid_from\":\"2027-02-19\",\"valid_until\":\"2027-02-28\",\"part_numbers\":[\"M-1\"],\"entered_by\":\"carl\",\"entered_at\":\"2027-03-01T09:00:00.115Z\",\"withdrawal\":null}"}
{"caller":"carl","method":"POST","path":"/declarations","key":"early","body":"{\"supplier\":\"W\",\"origin\":\"AE\",\"valid_from\":\"2027-03-02\",\"valid_until\":\"2027-03-31\",\"part_numbers\":[\"M-2\"]}","status":201,"reply":"{\"id\":\"0668a13e09e478f04bcd20ee514d4958\",\"supplier\":\"W\",\"origin\":\"AE\",\"valid_from\":\"2027-03-02\",\"valid_until\":\"2027-03-31\",\"part_numbers\":[\"M-2\"],\"entered_by\":\"carl\",\"entered_at\":\"2027-03-01T09:00:00.123Z\",\"withdrawal\":null}"}
{"caller":"carl","method":"POST","path":"/declarations","key":"chinese","body":"{\"supplier\":\"W\",\"origin\":\"CN\",\"valid_from\":\"2027-02-19\",\"valid_until\":\"2027-03-31\",\"part_numbers\":[\"M-3\"]}","status":201,"reply":"{\"id\":\"0668a13e0a03b84a24f957085b668c59\",\"supplier\":\"W\",\"origin\":\"CN\",\"valid_from\":\"2027-02-19\",\"valid_until\":\"2027-03-31\",\"part_numbers\":[\"M-3\"],\"entered_by\":\"carl\",\"entered_at\":\"2027-03-01T09:00:00.131Z\",\"withdrawal\":null}"}
{"caller":"carl","method":"POST","path":"/declarations","key":"withdrawn","body":"{\"supplier\":\"W\",\"origin\":\"AE\",\"valid_from\":\"2027-02-19\",\"valid_until\":\"2027-03-31\",\"part_numbers\":[\"M-4\"]}","status":201,"reply":"{\"id\":\"0668a13e0a1f10f2b0c91f868ea4c4e8\",\"supplier\":\"W\",\"origin\":\"AE\",\"valid_from\":\"2027-02-19\",\"valid_until\":\"2027-03-31\",\"part_numbers\":[\"M-4\"],\"entered_by\":\"carl\",\"entered_at\":\"2027-03-01T09:00:00.138Z\",\"withdrawal\":null}"}
{"caller":"sara","method":"POST","path":"/declarations/0668a13e0a1f10f2b0c91f868ea4c4e8/withdrawal","key":"withdrawal","body":"{\"reason\":\"Wrong origin\"}","status":200,"reply":"{\"id\":\"0668a13e0a1f10f2b0c91f868ea4c4e8\",\"supplier\":\"W\",\"origin\":\"AE\",\"valid_from\":\"2027-02-19\",\"valid_until\":\"2027-03-31\",\"part_numbers\":[\"M-4\"],\"entered_by\":\"carl\",\"entered_at\":\"2027-03-01T09:00:00.138Z\",\"withdrawal\":{\"by\":\"sara\",\"at\":\"2027-03-01T09:00:00.145Z\",\"reason\":\"Wrong origin\"}}"}
{"caller":"carl","method":"POST","path":"/rulings","key":"fan","body":"{\"destination\":\"IN\",\"product\":{\"kind\":\"assembled\",\"id\":\"fan\",\"code\":\"841451\",\"work_cost\":10.00,\"parts\":[{\"kind\":\"bought\",\"id\":\"typed 0\",\"code\":\"841490\",\"cost\":10.00,\"declaration\":{\"supplier\":\"W\",\"origin\":\"AE\",\"valid_from\":\"2027-02-19\",\"valid_until\":\"2027-02-28\"}},{\"kind\":\"bought\",\"id\":\"typed 1\",\"code\":\"841490\",\"cost\":10.00,\"declaration\":{\"supplier\":\"W\",\"origin\":\"AE\",\"valid_from\":\"2027-03-02\",\"valid_until\":\"2027-03-31\"}},{\"kind\":\"bought\",\"id\":\"typed 2\",\"code\":\"841490\",\"cost\":10.00,\"declaration\":{\"supplier\":\"W\",\"origin\":\"CN\",\"valid_from\":\"2027-02-19\",\"valid_until\":\"2027-03-31\"}},{\"kind\":\"bought\",\"id\":\"M-1\",\"code\":\"841490\",\"cost\":10.00,\"source\":{\"supplier\":\"W\",\"part_number\":\"M-1\"}},{\"kind\":\"bought\",\"id\":\"M-2\",\"code\":\"841490\",\"cost\":10.00,\"source\":{\"supplier\":\"W\",\"part_number\":\"M-2\"}},{\"kind\":\"bought\",\"id\":\"M-3\",\"code\":\"841490\",\"cost\":10.00,\"source\":{\"supplier\":\"W\",\"part_number\":\"M-3\"}},{\"kind\":\"bought\",\"id\":\"M-4\",\"code\":\"841490\",\"cost\":10.00,\"source\":{\"supplier\":\"W\",\"part_number\":\"M-4\"}},{\"kind\":\"bought\",\"id\":\"M-5\",\"code\":\"841490\",\"cost\":10.00,\"source\":{\"supplier\":\"W\",\"part_number\":\"M-5\"}},{\"kind\":\"assembled\",\"id\":\"motor\",\"code\":\"850110\",\"work_cost\":5.00,\"parts\":[{\"kind\":\"bought\",\"id\":\"wire\",\"code\":\"740811\",\"cost\":5.00}]}]}}","status":201,"reply":"{\"id\":\"0668a13e0a55c06955fa0f49f2416a15\",\"submitted_by\":\"carl\",\"submitted_at\":\"2027-03-01T09:00:00.152772Z\",\"judged_on\":\"2027-03-01\",\"product_id\":\"fan\",\"product_code\":\"841451\",\"destination\":\"IN\",\"customs_value\":100.00,\"standard_duty\":{\"rate\":20.00,\"amount\":20.00},\"duty\":{\"rate\":20.00,\"amount\":20.00},\"agreement\":null,\"declarations_used\":[{\"item\":\"M-3\",\"declaration\":\"0668a13e0a03b84a24f957085b668c59\",\"origin\":\"CN\"}],\"evidence_until\":null,\"verdicts\":[{\"agreement\":\"india\",\"outcome\":\"not_originating\",\"origin\":null,\"duty\":{\"rate\":20.00,\"amount\":20.00},\"missed_duty\":{\"rate\":0.00,\"amount\":0.00},\"blockers\":[{\"id\":\"fan\",\"reason\":\"rule_not_met\",\"assembly\":null,\"prevents\":[\"origin\"]},{\"id\":\"typed 0\",\"reason\":\"declaration_expired\",\"assembly\":\"fan\",\"prevents\":[\"local_share\"]},{\"id\":\"typed 1\",\"reason\":\"declaration_not_yet_valid\",\"assembly\":\"fan\",\"prevents\":[\"local_share\"]},{\"id\":\"typed 2\",\"reason\":\"declared_elsewhere\",\"assembly\":\"fan\",\"prevents\":[\"local_share\"]},{\"id\":\"M-1\",\"reason\":\"declaration_expired\",\"assembly\":\"fan\",\"prevents\":[\"local_share\"]},{\"id\":\"M-2\",\"reason\":\"declaration_not_yet_valid\",\"assembly\":\"fan\",\"prevents\":[\"local_share\"]},{\"id\":\"M-3\",\"reason\":\"declared_elsewhere\",\"assembly\":\"fan\",\"prevents\":[\"local_share\"]},{\"id\":\"M-4\",\"reason\":\"declaration_withdrawn\",\"assembly\":\"fan\",\"prevents\":[\"local_share\"]},{\"id\":\"M-5\",\"reason\":\"no_declaration\",\"assembly\":\"fan\",\"prevents\":[\"local_share\"]},{\"id\":\"motor\",\"reason\":\"no_rule\",\"assembly\":\"fan\",\"prevents\":[\"local_share\"]}],\"assemblies\":[{\"id\":\"fan\",\"origin\":null,\"rule_code\":\"84\",\"rule\":{\"min_local_share\":40.00,\"needs\":\"both\",\"rate\":0.00},\"value\":100.00,\"local_value\":10.00,\"local_share\":10.00,\"meets_share\":false,\"shortfall\":30.00,\"meets_code_change\":null},{\"id\":\"motor\",\"origin\":null,\"rule_code\":null,\"rule\":null,\"value\":10.00,\"local_value\":5.00,\"local_share\":50.00,\"meets_share\":null,\"shortfall\":null,\"meets_code_change\":null}]}],\"product\":{\"kind\":\"assembled\",\"id\":\"fan\",\"code\":\"841451\",\"work_cost\":10.00,\"parts\":[{\"kind\":\"bought\",\"id\":\"typed 0\",\"code\":\"841490\",\"cost\":10.00,\"declaration\":{\"supplier\":\"W\",\"origin\":\"AE\",\"valid_from\":\"2027-02-19\",\"valid_until\":\"2027-02-28\"}},{\"kind\":\"bought\",\"id\":\"typed 1\",\"code\":\"841490\",\"cost\":10.00,\"declaration\":{\"supplier\":\"W\",\"origin\":\"AE\",\"valid_from\":\"2027-03-02\",\"valid_until\":\"2027-03-31\"}},{\"kind\":\"bought\",\"id\":\"typed 2\",\"code\":\"841490\",\"cost\":10.00,\"declaration\":{\"supplier\":\"W\",\"origin\":\"CN\",\"valid_from\":\"2027-02-19\",\"valid_until\":\"2027-03-31\"}},{\"kind\":\"bought\",\"id\":\"M-1\",\"code\":\"841490\",\"cost\":10.00,\"source\":{\"supplier\":\"W\",\"part_number\":\"M-1\"}},{\"kind\":\"bought\",\"id\":\"M-2\",\"code\":\"841490\",\"cost\":10.00,\"source\":{\"supplier\":\"W\",\"part_number\":\"M-2\"}},{\"kind\":\"bought\",\"id\":\"M-3\",\"code\":\"841490\",\"cost\":10.00,\"source\":{\"supplier\":\"W\",\"part_number\":\"M-3\"}},{\"kind\":\"bought\",\"id\":\"M-4\",\"code\":\"841490\",\"cost\":10.00,\"source\":{\"supplier\":\"W\",\"part_number\":\"M-4\"}},{\"kind\":\"bought\",\"id\":\"M-5\",\"code\":\"841490\",\"cost\":10.00,\"source\":{\"supplier\":\"W\",\"part_number\":\"M-5\"}},{\"kind\":\"assembled\",\"id\":\"motor\",\"code\":\"850110\",\"work_cost\":5.00,\"parts\":[{\"kind\":\"bought\",\"id\":\"wire\",\"code\":\"740811\",\"cost\":5.00}]}]}}"}
{"caller":"carl","method":"GET","path":"/rulings/0668a13e0a55c06955fa0f49f2416a15","key":"","body":"","status":200,"reply":"{\"id\":\"0668a13e0a55c06955fa0f49f2416a15\",\"submitted_by\":\"carl\",\"submitted_at\":\"2027-03-01T09:00:00.152772Z\",\"judged_on\":\"2027-03-01\",\"product_id\":\"fan\",\"product_code\":\"841451\",\"destination\":\"IN\",\"customs_value\":100.00,\"standard_duty\":{\"rate\":20.00,\"amount\":20.00},\"duty\":{\"rate\":20.00,\"amount\":20.00},\"agreement\":null,\"declarations_used\":[{\"item\":\"M-3\",\"declaration\":\"0668a13e0a03b84a24f957085b668c59\",\"origin\":\"CN\"}],\"evidence_until\":null,\"verdicts\":[{\"agreement\":\"india\",\"outcome\":\"not_originating\",\"origin\":null,\"duty\":{\"rate\":20.00,\"amount\":20.00},\"missed_duty\":{\"rate\":0.00,\"amount\":0.00},\"blockers\":[{\"id\":\"fan\",\"reason\":\"rule_not_met\",\"assembly\":null,\"prevents\":[\"origin\"]},{\"id\":\"typed 0\",\"reason\":\"declaration_expired\",\"assembly\":\"fan\",\"prevents\":[\"local_share\"]},{\"id\":\"typed 1\",\"reason\":\"declaration_not_yet_valid\",\"assembly\":\"fan\",\"prevents\":[\"local_share\"]},{\"id\":\"typed 2\",\"reason\":\"declared_elsewhere\",\"assembly\":\"fan\",\"prevents\":[\"local_share\"]},{\"id\":\"M-1\",\"reason\":\"declaration_expired\",\"assembly\":\"fan\",\"prevents\":[\"local_share\"]},{\"id\":\"M-2\",\"reason\":\"declaration_not_yet_valid\",\"assembly\":\"fan\",\"prevents\":[\"local_share\"]},{\"id\":\"M-3\",\"reason\":\"declared_elsewhere\",\"assembly\":\"fan\",\"prevents\":[\"local_share\"]},{\"id\":\"M-4\",\"reason\":\"declaration_withdrawn\",\"assembly\":\"fan\",\"prevents\":[\"local_share\"]},{\"id\":\"M-5\",\"reason\":\"no_declaration\",\"assembly\":\"fan\",\"prevents\":[\"local_share\"]},{\"id\":\"motor\",\"reason\":\"no_rule\",\"assembly\":\"fan\",\"prevents\":[\"local_share\"]}],\"assemblies\":[{\"id\":\"fan\",\"origin\":null,\"rule_code\":\"84\",\"rule\":{\"min_local_share\":40.00,\"needs\":\"both\",\"rate\":0.00},\"value\":100.00,\"local_value\":10.00,\"local_share\":10.00,\"meets_share\":false,\"shortfall\":30.00,\"meets_code_change\":null},{\"id\":\"motor\",\"origin\":null,\"rule_code\":null,\"rule\":null,\"value\":10.00,\"local_value\":5.00,\"local_share\":50.00,\"meets_share\":null,\"shortfall\":null,\"meets_code_change\":null}]}],\"product\":{\"kind\":\"assembled\",\"id\":\"fan\",\"code\":\"841451\",\"work_cost\":10.00,\"parts\":[{\"kind\":\"bought\",\"id\":\"typed 0\",\"code\":\"841490\",\"cost\":10.00,\"declaration\":{\"supplier\":\"W\",\"origin\":\"AE\",\"valid_from\":\"2027-02-19\",\"valid_until\":\"2027-02-28\"}},{\"kind\":\"bought\",\"id\":\"typed 1\",\"code\":\"841490\",\"cost\":10.00,\"declaration\":{\"supplier\":\"W\",\"origin\":\"AE\",\"valid_from\":\"2027-03-02\",\"valid_until\":\"2027-03-31\"}},{\"kind\":\"bought\",\"id\":\"typed 2\",\"code\":\"841490\",\"cost\":10.00,\"declaration\":{\"supplier\":\"W\",\"origin\":\"CN\",\"valid_from\":\"2027-02-19\",\"valid_until\":\"2027-03-31\"}},{\"kind\":\"bought\",\"id\":\"M-1\",\"code\":\"841490\",\"cost\":10.00,\"source\":{\"supplier\":\"W\",\"part_number\":\"M-1\"}},{\"kind\":\"bought\",\"id\":\"M-2\",\"code\":\"841490\",\"cost\":10.00,\"source\":{\"supplier\":\"W\",\"part_number\":\"M-2\"}},{\"kind\":\"bought\",\"id\":\"M-3\",\"code\":\"841490\",\"cost\":10.00,\"source\":{\"supplier\":\"W\",\"part_number\":\"M-3\"}},{\"kind\":\"bought\",\"id\":\"M-4\",\"code\":\"841490\",\"cost\":10.00,\"source\":{\"supplier\":\"W\",\"part_number\":\"M-4\"}},{\"kind\":\"bought\",\"id\":\"M-5\",\"code\":\"841490\",\"cost\":10.00,\"source\":{\"supplier\":\"W\",\"part_number\":\"M-5\"}},{\"kind\":\"assembled\",\"id\":\"motor\",\"code\":\"850110\",\"work_cost\":5.00,\"parts\":[{\"kind\":\"bought\",\"id\":\"wire\",\"code\":\"740811\",\"cost\":5.00}]}]}}"}
{"caller":"carl","method":"GET","path":"/rulings","key":"","body":"","status":200,"reply":"{\"items\":[{\"id\":\"0668a13e0a55c06955fa0f49f2416a15\",\"submitted_by\":\"carl\",\"submitted_at\":\"2027-03-01T09:00:00.152772Z\",\"judged_on\":\"2027-03-01\",\"product_id\":\"fan\",\"product_code\":\"841451\",\"destination\":\"IN\",\"customs_value\":100.00,\"standard_duty\":{\"rate\":20.00,\"amount\":20.00},\"duty\":{\"rate\":20.00,\"amount\":20.00},\"agreement\":null}],\"next\":null}"}
{"caller":"carl","method":"GET","path":"/declarations","key":"","body":"","status":200,"reply":"{\"items\":[{\"id\":\"0668a13e0a1f10f2b0c91f868ea4c4e8\",\"supplier\":\"W\",\"origin\":\"AE\",\"valid_from\":\"2027-02-19\",\"valid_until\":\"2027-03-31\",\"part_numbers\":[\"M-4\"],\"entered_by\":\"carl\",\"entered_at\":\"2027-03-01T09:00:00.138Z\",\"withdrawal\":{\"by\":\"sara\",\"at\":\"2027-03-01T09:00:00.145Z\",\"reason\":\"Wrong origin\"}},{\"id\":\"0668a13e0a03b84a24f957085b668c59\",\"supplier\":\"W\",\"origin\":\"CN\",\"valid_from\":\"2027-02-19\",\"valid_until\":\"2027-03-31\",\"part_numbers\":[\"M-3\"],\"entered_by\":\"carl\",\"entered_at\":\"2027-03-01T09:00:00.131Z\",\"withdrawal\":null},{\"id\":\"0668a13e09e478f04bcd20ee514d4958\",\"supplier\":\"W\",\"origin\":\"AE\",\"valid_from\":\"2027-03-02\",\"valid_until\":\"2027-03-31\",\"part_numbers\":[\"M-2\"],\"entered_by\":\"carl\",\"entered_at\":\"2027-03-01T09:00:00.123Z\",\"withdrawal\":null},{\"id\":\"0668a13e09c538b2a9384268a156b74e\",\"supplier\":\"W\",\"origin\":\"AE\",\"valid_from\":\"2027-02-19\",\"valid_until\":\"2027-02-28\",\"part_numbers\":[\"M-1\"],\"entered_by\":\"carl\",\"entered_at\":\"2027-03-01T09:00:00.115Z\",\"withdrawal\":null}],\"next\":null}"}
{"caller":"carl","method":"GET","path":"/declarations/0668a13e0a03b84a24f957085b668c59/rulings","key":"","body":"","status":200,"reply":"{\"items\":[{\"id\":\"0668a13e0a55c06955fa0f49f2416a15\",\"submitted_by\":\"carl\",\"submitted_at\":\"2027-03-01T09:00:00.152772Z\",\"judged_on\":\"2027-03-01\",\"product_id\":\"fan\",\"product_code\":\"841451\",\"destination\":\"IN\",\"customs_value\":100.00,\"standard_duty\":{\"rate\":20.00,\"amount\":20.00},\"duty\":{\"rate\":20.00,\"amount\":20.00},\"agreement\":null}],\"next\":null}"}
