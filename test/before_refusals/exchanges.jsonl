{"caller":"sara","method":"PUT","path":"/tariffs/UK/84","key":"rate","body":"{\"rate\":20}","status":201,"reply":"{\"rate\":20.00}"}
{"caller":"sara","method":"PUT","path":"/agreements/britain","key":"britain","body":"{\"name\":\"Britain\",\"destinations\":[\"UK\"],\"cumulates_with\":[\"UK\"]}","status":201,"reply":"{\"name\":\"Britain\",\"destinations\":[\"UK\"],\"cumulates_with\":[\"UK\"]}"}
{"caller":"carl","method":"POST","path":"/declarations","key":"first","body":"{\"supplier\":\"W\",\"origin\":\"AE\",\"valid_from\":\"2027-02-19\",\"valid_until\":\"2027-03-31\",\"part_numbers\":[\"M-1\"]}","status":201,"reply":"{\"id\":\"0668a13e0a1f10f2b0c91f868ea4c4e8\",\"supplier\":\"W\",\"origin\":\"AE\",\"valid_from\":\"2027-02-19\",\"valid_until\":\"2027-03-31\",\"part_numbers\":[\"M-1\"],\"entered_by\":\"carl\",\"entered_at\":\"2027-03-01T09:00:00.138Z\",\"withdrawal\":null}"}
{"caller":"carl","method":"POST","path":"/declarations","key":"twin","body":"{\"supplier\":\"W\",\"origin\":\"AE\",\"valid_from\":\"2027-02-19\",\"valid_until\":\"2027-03-31\",\"part_numbers\":[\"M-1\"]}","status":201,"reply":"{\"id\":\"0668a13e0a3a6802c43c6030c4146d5a\",\"supplier\":\"W\",\"origin\":\"AE\",\"valid_from\":\"2027-02-19\",\"valid_until\":\"2027-03-31\",\"part_numbers\":[\"M-1\"],\"entered_by\":\"carl\",\"entered_at\":\"2027-03-01T09:00:00.145Z\",\"withdrawal\":null}"}
{"caller":"carl","method":"POST","path":"/declarations","key":"padded","body":"{\"supplier\":\"W \",\"origin\":\"AE\",\"valid_from\":\"2027-02-19\",\"valid_until\":\"2027-03-31\",\"part_numbers\":[\"M-1\"]}","status":201,"reply":"{\"id\":\"0668a13e0a55c06955fa0f49f2416a15\",\"supplier\":\"W \",\"origin\":\"AE\",\"valid_from\":\"2027-02-19\",\"valid_until\":\"2027-03-31\",\"part_numbers\":[\"M-1\"],\"entered_by\":\"carl\",\"entered_at\":\"2027-03-01T09:00:00.152Z\",\"withdrawal\":null}"}
{"caller":"carl","method":"POST","path":"/declarations","key":"invisible","body":"{\"supplier\":\"​\",\"origin\":\"AE\",\"valid_from\":\"2027-02-19\",\"valid_until\":\"2027-03-31\",\"part_numbers\":[\"M-1\"]}","status":201,"reply":"{\"id\":\"0668a13e0a7500784a494ef25d4de3d7\",\"supplier\":\"​\",\"origin\":\"AE\",\"valid_from\":\"2027-02-19\",\"valid_until\":\"2027-03-31\",\"part_numbers\":[\"M-1\"],\"entered_by\":\"carl\",\"entered_at\":\"2027-03-01T09:00:00.160Z\",\"withdrawal\":null}"}
{"caller":"carl","method":"POST","path":"/declarations","key":"uk","body":"{\"supplier\":\"V\",\"origin\":\"UK\",\"valid_from\":\"2027-02-19\",\"valid_until\":\"2027-03-31\",\"part_numbers\":[\"M-1\"]}","status":201,"reply":"{\"id\":\"0668a13e0a9440c7f4d0239035cb2a1a\",\"supplier\":\"V\",\"origin\":\"UK\",\"valid_from\":\"2027-02-19\",\"valid_until\":\"2027-03-31\",\"part_numbers\":[\"M-1\"],\"entered_by\":\"carl\",\"entered_at\":\"2027-03-01T09:00:00.168Z\",\"withdrawal\":null}"}
{"caller":"carl","method":"POST","path":"/declarations","key":"numbers","body":"{\"supplier\":\"X\",\"origin\":\"AE\",\"valid_from\":\"2027-02-19\",\"valid_until\":\"2027-03-31\",\"part_numbers\":[\"​\",\" M-1\"]}","status":201,"reply":"{\"id\":\"0668a13e0ab3809c2d84e51044ef7a55\",\"supplier\":\"X\",\"origin\":\"AE\",\"valid_from\":\"2027-02-19\",\"valid_until\":\"2027-03-31\",\"part_numbers\":[\"​\",\" M-1\"],\"entered_by\":\"carl\",\"entered_at\":\"2027-03-01T09:00:00.176Z\",\"withdrawal\":null}"}
{"caller":"carl","method":"POST","path":"/rulings","key":"nested","body":"{\"destination\":\"IN\",\"product\":{\"kind\":\"assembled\",\"id\":\"fan\",\"code\":\"841451\",\"work_cost\":0.00,\"parts\":[{\"kind\":\"assembled\",\"id\":\"middle\",\"code\":\"841451\",\"work_cost\":0.00,\"parts\":[{\"kind\":\"assembled\",\"id\":\"inner\",\"code\":\"841451\",\"work_cost\":4.00,\"parts\":[{\"kind\":\"bought\",\"id\":\"motor\",\"code\":\"850110\",\"cost\":6.00}]},{\"kind\":\"bought\",\"id\":\"blades\",\"code\":\"841490\",\"cost\":15.00}]},{\"kind\":\"bought\",\"id\":\"guard\",\"code\":\"841490\",\"cost\":37.50}]}}","status":201,"reply":"{\"id\":\"0668a13e0ad6a82c5e423bc78a2eb18d\",\"submitted_by\":\"carl\",\"submitted_at\":\"2027-03-01T09:00:00.185102Z\",\"judged_on\":\"2027-03-01\",\"product_id\":\"fan\",\"product_code\":\"841451\",\"destination\":\"IN\",\"customs_value\":62.50,\"standard_duty\":{\"rate\":20.00,\"amount\":12.50},\"duty\":{\"rate\":0.00,\"amount\":0.00},\"agreement\":\"india\",\"declarations_used\":[],\"evidence_until\":null,\"verdicts\":[{\"agreement\":\"britain\",\"outcome\":\"destination_not_covered\",\"origin\":\"AE\",\"duty\":{\"rate\":20.00,\"amount\":12.50},\"missed_duty\":null,\"blockers\":[],\"assemblies\":[{\"id\":\"fan\",\"origin\":\"AE\",\"rule_code\":\"84\",\"rule\":{\"min_local_share\":40.00,\"needs\":\"both\",\"rate\":0.00},\"value\":62.50,\"local_value\":25.00,\"local_share\":40.00,\"meets_share\":true,\"shortfall\":0.00,\"meets_code_change\":null},{\"id\":\"middle\",\"origin\":\"AE\",\"rule_code\":\"84\",\"rule\":{\"min_local_share\":40.00,\"needs\":\"both\",\"rate\":0.00},\"value\":25.00,\"local_value\":10.00,\"local_share\":40.00,\"meets_share\":true,\"shortfall\":0.00,\"meets_code_change\":null},{\"id\":\"inner\",\"origin\":\"AE\",\"rule_code\":\"84\",\"rule\":{\"min_local_share\":40.00,\"needs\":\"both\",\"rate\":0.00},\"value\":10.00,\"local_value\":4.00,\"local_share\":40.00,\"meets_share\":true,\"shortfall\":0.00,\"meets_code_change\":null}]},{\"agreement\":\"india\",\"outcome\":\"qualifies\",\"origin\":\"AE\",\"duty\":{\"rate\":0.00,\"amount\":0.00},\"missed_duty\":null,\"blockers\":[],\"assemblies\":[{\"id\":\"fan\",\"origin\":\"AE\",\"rule_code\":\"84\",\"rule\":{\"min_local_share\":40.00,\"needs\":\"both\",\"rate\":0.00},\"value\":62.50,\"local_value\":25.00,\"local_share\":40.00,\"meets_share\":true,\"shortfall\":0.00,\"meets_code_change\":null},{\"id\":\"middle\",\"origin\":\"AE\",\"rule_code\":\"84\",\"rule\":{\"min_local_share\":40.00,\"needs\":\"both\",\"rate\":0.00},\"value\":25.00,\"local_value\":10.00,\"local_share\":40.00,\"meets_share\":true,\"shortfall\":0.00,\"meets_code_change\":null},{\"id\":\"inner\",\"origin\":\"AE\",\"rule_code\":\"84\",\"rule\":{\"min_local_share\":40.00,\"needs\":\"both\",\"rate\":0.00},\"value\":10.00,\"local_value\":4.00,\"local_share\":40.00,\"meets_share\":true,\"shortfall\":0.00,\"meets_code_change\":null}]}],\"product\":{\"kind\":\"assembled\",\"id\":\"fan\",\"code\":\"841451\",\"work_cost\":0.00,\"parts\":[{\"kind\":\"assembled\",\"id\":\"middle\",\"code\":\"841451\",\"work_cost\":0.00,\"parts\":[{\"kind\":\"assembled\",\"id\":\"inner\",\"code\":\"841451\",\"work_cost\":4.00,\"parts\":[{\"kind\":\"bought\",\"id\":\"motor\",\"code\":\"850110\",\"cost\":6.00}]},{\"kind\":\"bought\",\"id\":\"blades\",\"code\":\"841490\",\"cost\":15.00}]},{\"kind\":\"bought\",\"id\":\"guard\",\"code\":\"841490\",\"cost\":37.50}]}}"}
{"caller":"carl","method":"POST","path":"/rulings","key":"typed","body":"{\"destination\":\"IN\",\"product\":{\"kind\":\"bought\",\"id\":\"fan\",\"code\":\"841451\",\"cost\":100.00,\"declaration\":{\"supplier\":\"​\",\"origin\":\"AE\",\"valid_from\":\"2027-02-19\",\"valid_until\":\"2027-03-31\"}}}","status":201,"reply":"{\"id\":\"0668a13e0af5e8c2a3c382eb098fccbf\",\"submitted_by\":\"carl\",\"submitted_at\":\"2027-03-01T09:00:00.193182Z\",\"judged_on\":\"2027-03-01\",\"product_id\":\"fan\",\"product_code\":\"841451\",\"destination\":\"IN\",\"customs_value\":100.00,\"standard_duty\":{\"rate\":20.00,\"amount\":20.00},\"duty\":{\"rate\":0.00,\"amount\":0.00},\"agreement\":\"india\",\"declarations_used\":[],\"evidence_until\":\"2027-03-31\",\"verdicts\":[{\"agreement\":\"britain\",\"outcome\":\"destination_not_covered\",\"origin\":\"AE\",\"duty\":{\"rate\":20.00,\"amount\":20.00},\"missed_duty\":null,\"blockers\":[],\"assemblies\":[]},{\"agreement\":\"india\",\"outcome\":\"qualifies\",\"origin\":\"AE\",\"duty\":{\"rate\":0.00,\"amount\":0.00},\"missed_duty\":null,\"blockers\":[],\"assemblies\":[]}],\"product\":{\"kind\":\"bought\",\"id\":\"fan\",\"code\":\"841451\",\"cost\":100.00,\"declaration\":{\"supplier\":\"​\",\"origin\":\"AE\",\"valid_from\":\"2027-02-19\",\"valid_until\":\"2027-03-31\"}}}"}
{"caller":"carl","method":"POST","path":"/rulings","key":"sourced","body":"{\"destination\":\"IN\",\"product\":{\"kind\":\"bought\",\"id\":\"fan\",\"code\":\"841451\",\"cost\":100.00,\"source\":{\"supplier\":\"​\",\"part_number\":\"M-1\"}}}","status":201,"reply":"{\"id\":\"0668a13e0b15281c2c475e6afdd000c4\",\"submitted_by\":\"carl\",\"submitted_at\":\"2027-03-01T09:00:00.201262Z\",\"judged_on\":\"2027-03-01\",\"product_id\":\"fan\",\"product_code\":\"841451\",\"destination\":\"IN\",\"customs_value\":100.00,\"standard_duty\":{\"rate\":20.00,\"amount\":20.00},\"duty\":{\"rate\":0.00,\"amount\":0.00},\"agreement\":\"india\",\"declarations_used\":[{\"item\":\"fan\",\"declaration\":\"0668a13e0a7500784a494ef25d4de3d7\",\"origin\":\"AE\"}],\"evidence_until\":\"2027-03-31\",\"verdicts\":[{\"agreement\":\"britain\",\"outcome\":\"destination_not_covered\",\"origin\":\"AE\",\"duty\":{\"rate\":20.00,\"amount\":20.00},\"missed_duty\":null,\"blockers\":[],\"assemblies\":[]},{\"agreement\":\"india\",\"outcome\":\"qualifies\",\"origin\":\"AE\",\"duty\":{\"rate\":0.00,\"amount\":0.00},\"missed_duty\":null,\"blockers\":[],\"assemblies\":[]}],\"product\":{\"kind\":\"bought\",\"id\":\"fan\",\"code\":\"841451\",\"cost\":100.00,\"source\":{\"supplier\":\"​\",\"part_number\":\"M-1\"}}}"}
{"caller":"carl","method":"POST","path":"/rulings","key":"british","body":"{\"destination\":\"UK\",\"product\":{\"kind\":\"assembled\",\"id\":\"fan\",\"code\":\"841451\",\"work_cost\":10.00,\"parts\":[{\"kind\":\"bought\",\"id\":\"blades\",\"code\":\"841490\",\"cost\":50.00},{\"kind\":\"bought\",\"id\":\"motor\",\"code\":\"850110\",\"cost\":40.00,\"declaration\":{\"supplier\":\"W\",\"origin\":\"UK\",\"valid_from\":\"2027-02-19\",\"valid_until\":\"2027-03-31\"}}]}}","status":201,"reply":"{\"id\":\"0668a13e0b3468cbd72d450dd755b976\",\"submitted_by\":\"carl\",\"submitted_at\":\"2027-03-01T09:00:00.209342Z\",\"judged_on\":\"2027-03-01\",\"product_id\":\"fan\",\"product_code\":\"841451\",\"destination\":\"UK\",\"customs_value\":100.00,\"standard_duty\":{\"rate\":20.00,\"amount\":20.00},\"duty\":{\"rate\":0.00,\"amount\":0.00},\"agreement\":\"britain\",\"declarations_used\":[],\"evidence_until\":\"2027-03-31\",\"verdicts\":[{\"agreement\":\"britain\",\"outcome\":\"qualifies\",\"origin\":\"AE\",\"duty\":{\"rate\":0.00,\"amount\":0.00},\"missed_duty\":null,\"blockers\":[],\"assemblies\":[{\"id\":\"fan\",\"origin\":\"AE\",\"rule_code\":\"84\",\"rule\":{\"min_local_share\":40.00,\"needs\":\"both\",\"rate\":0.00},\"value\":100.00,\"local_value\":50.00,\"local_share\":50.00,\"meets_share\":true,\"shortfall\":0.00,\"meets_code_change\":null}]},{\"agreement\":\"india\",\"outcome\":\"destination_not_covered\",\"origin\":null,\"duty\":{\"rate\":20.00,\"amount\":20.00},\"missed_duty\":null,\"blockers\":[],\"assemblies\":[{\"id\":\"fan\",\"origin\":null,\"rule_code\":\"84\",\"rule\":{\"min_local_share\":40.00,\"needs\":\"both\",\"rate\":0.00},\"value\":100.00,\"local_value\":10.00,\"local_share\":10.00,\"meets_share\":false,\"shortfall\":30.00,\"meets_code_change\":null}]}],\"product\":{\"kind\":\"assembled\",\"id\":\"fan\",\"code\":\"841451\",\"work_cost\":10.00,\"parts\":[{\"kind\":\"bought\",\"id\":\"blades\",\"code\":\"841490\",\"cost\":50.00},{\"kind\":\"bought\",\"id\":\"motor\",\"code\":\"850110\",\"cost\":40.00,\"declaration\":{\"supplier\":\"W\",\"origin\":\"UK\",\"valid_from\":\"2027-02-19\",\"valid_until\":\"2027-03-31\"}}]}}"}
{"caller":"carl","method":"GET","path":"/tariffs/UK","key":"","body":"","status":200,"reply":"{\"items\":[{\"code\":\"84\",\"rate\":20.00}],\"next\":null}"}
{"caller":"carl","method":"GET","path":"/agreements","key":"","body":"","status":200,"reply":"{\"items\":[{\"id\":\"britain\",\"name\":\"Britain\",\"destinations\":[\"UK\"],\"cumulates_with\":[\"UK\"]},{\"id\":\"india\",\"name\":\"UAE-India CEPA\",\"destinations\":[\"IN\"],\"cumulates_with\":[\"IN\"]}],\"next\":null}"}
{"caller":"carl","method":"GET","path":"/agreements/britain","key":"","body":"","status":200,"reply":"{\"name\":\"Britain\",\"destinations\":[\"UK\"],\"cumulates_with\":[\"UK\"]}"}
{"caller":"carl","method":"GET","path":"/agreements/britain/rules","key":"","body":"","status":200,"reply":"{\"items\":[{\"code\":\"84\",\"min_local_share\":40.00,\"needs\":\"both\",\"rate\":0.00}],\"next\":null}"}
{"caller":"carl","method":"GET","path":"/declarations","key":"","body":"","status":200,"reply":"{\"items\":[{\"id\":\"0668a13e0ab3809c2d84e51044ef7a55\",\"supplier\":\"X\",\"origin\":\"AE\",\"valid_from\":\"2027-02-19\",\"valid_until\":\"2027-03-31\",\"part_numbers\":[\"​\",\" M-1\"],\"entered_by\":\"carl\",\"entered_at\":\"2027-03-01T09:00:00.176Z\",\"withdrawal\":null},{\"id\":\"0668a13e0a9440c7f4d0239035cb2a1a\",\"supplier\":\"V\",\"origin\":\"UK\",\"valid_from\":\"2027-02-19\",\"valid_until\":\"2027-03-31\",\"part_numbers\":[\"M-1\"],\"entered_by\":\"carl\",\"entered_at\":\"2027-03-01T09:00:00.168Z\",\"withdrawal\":null},{\"id\":\"0668a13e0a7500784a494ef25d4de3d7\",\"supplier\":\"​\",\"origin\":\"AE\",\"valid_from\":\"2027-02-19\",\"valid_until\":\"2027-03-31\",\"part_numbers\":[\"M-1\"],\"entered_by\":\"carl\",\"entered_at\":\"2027-03-01T09:00:00.160Z\",\"withdrawal\":null},{\"id\":\"0668a13e0a55c06955fa0f49f2416a15\",\"supplier\":\"W \",\"origin\":\"AE\",\"valid_from\":\"2027-02-19\",\"valid_until\":\"2027-03-31\",\"part_numbers\":[\"M-1\"],\"entered_by\":\"carl\",\"entered_at\":\"2027-03-01T09:00:00.152Z\",\"withdrawal\":null},{\"id\":\"0668a13e0a3a6802c43c6030c4146d5a\",\"supplier\":\"W\",\"origin\":\"AE\",\"valid_from\":\"2027-02-19\",\"valid_until\":\"2027-03-31\",\"part_numbers\":[\"M-1\"],\"entered_by\":\"carl\",\"entered_at\":\"2027-03-01T09:00:00.145Z\",\"withdrawal\":null},{\"id\":\"0668a13e0a1f10f2b0c91f868ea4c4e8\",\"supplier\":\"W\",\"origin\":\"AE\",\"valid_from\":\"2027-02-19\",\"valid_until\":\"2027-03-31\",\"part_numbers\":[\"M-1\"],\"entered_by\":\"carl\",\"entered_at\":\"2027-03-01T09:00:00.138Z\",\"withdrawal\":null}],\"next\":null}"}
{"caller":"carl","method":"GET","path":"/declarations?supplier=W%20","key":"","body":"","status":200,"reply":"{\"items\":[{\"id\":\"0668a13e0a55c06955fa0f49f2416a15\",\"supplier\":\"W \",\"origin\":\"AE\",\"valid_from\":\"2027-02-19\",\"valid_until\":\"2027-03-31\",\"part_numbers\":[\"M-1\"],\"entered_by\":\"carl\",\"entered_at\":\"2027-03-01T09:00:00.152Z\",\"withdrawal\":null}],\"next\":null}"}
{"caller":"carl","method":"GET","path":"/declarations?supplier=%E2%80%8B","key":"","body":"","status":200,"reply":"{\"items\":[{\"id\":\"0668a13e0a7500784a494ef25d4de3d7\",\"supplier\":\"​\",\"origin\":\"AE\",\"valid_from\":\"2027-02-19\",\"valid_until\":\"2027-03-31\",\"part_numbers\":[\"M-1\"],\"entered_by\":\"carl\",\"entered_at\":\"2027-03-01T09:00:00.160Z\",\"withdrawal\":null}],\"next\":null}"}
{"caller":"carl","method":"GET","path":"/rulings","key":"","body":"","status":200,"reply":"{\"items\":[{\"id\":\"0668a13e0b3468cbd72d450dd755b976\",\"submitted_by\":\"carl\",\"submitted_at\":\"2027-03-01T09:00:00.209342Z\",\"judged_on\":\"2027-03-01\",\"product_id\":\"fan\",\"product_code\":\"841451\",\"destination\":\"UK\",\"customs_value\":100.00,\"standard_duty\":{\"rate\":20.00,\"amount\":20.00},\"duty\":{\"rate\":0.00,\"amount\":0.00},\"agreement\":\"britain\"},{\"id\":\"0668a13e0b15281c2c475e6afdd000c4\",\"submitted_by\":\"carl\",\"submitted_at\":\"2027-03-01T09:00:00.201262Z\",\"judged_on\":\"2027-03-01\",\"product_id\":\"fan\",\"product_code\":\"841451\",\"destination\":\"IN\",\"customs_value\":100.00,\"standard_duty\":{\"rate\":20.00,\"amount\":20.00},\"duty\":{\"rate\":0.00,\"amount\":0.00},\"agreement\":\"india\"},{\"id\":\"0668a13e0af5e8c2a3c382eb098fccbf\",\"submitted_by\":\"carl\",\"submitted_at\":\"2027-03-01T09:00:00.193182Z\",\"judged_on\":\"2027-03-01\",\"product_id\":\"fan\",\"product_code\":\"841451\",\"destination\":\"IN\",\"customs_value\":100.00,\"standard_duty\":{\"rate\":20.00,\"amount\":20.00},\"duty\":{\"rate\":0.00,\"amount\":0.00},\"agreement\":\"india\"},{\"id\":\"0668a13e0ad6a82c5e423bc78a2eb18d\",\"submitted_by\":\"carl\",\"submitted_at\":\"2027-03-01T09:00:00.185102Z\",\"judged_on\":\"2027-03-01\",\"product_id\":\"fan\",\"product_code\":\"841451\",\"destination\":\"IN\",\"customs_value\":62.50,\"standard_duty\":{\"rate\":20.00,\"amount\":12.50},\"duty\":{\"rate\":0.00,\"amount\":0.00},\"agreement\":\"india\"}],\"next\":null}"}
{"caller":"carl","method":"GET","path":"/declarations/0668a13e0a1f10f2b0c91f868ea4c4e8","key":"","body":"","status":200,"reply":"{\"id\":\"0668a13e0a1f10f2b0c91f868ea4c4e8\",\"supplier\":\"W\",\"origin\":\"AE\",\"valid_from\":\"2027-02-19\",\"valid_until\":\"2027-03-31\",\"part_numbers\":[\"M-1\"],\"entered_by\":\"carl\",\"entered_at\":\"2027-03-01T09:00:00.138Z\",\"withdrawal\":null}"}
{"caller":"carl","method":"GET","path":"/declarations/0668a13e0a3a6802c43c6030c4146d5a","key":"","body":"","status":200,"reply":"{\"id\":\"0668a13e0a3a6802c43c6030c4146d5a\",\"supplier\":\"W\",\"origin\":\"AE\",\"valid_from\":\"2027-02-19\",\"valid_until\":\"2027-03-31\",\"part_numbers\":[\"M-1\"],\"entered_by\":\"carl\",\"entered_at\":\"2027-03-01T09:00:00.145Z\",\"withdrawal\":null}"}
{"caller":"carl","method":"GET","path":"/declarations/0668a13e0a55c06955fa0f49f2416a15","key":"","body":"","status":200,"reply":"{\"id\":\"0668a13e0a55c06955fa0f49f2416a15\",\"supplier\":\"W \",\"origin\":\"AE\",\"valid_from\":\"2027-02-19\",\"valid_until\":\"2027-03-31\",\"part_numbers\":[\"M-1\"],\"entered_by\":\"carl\",\"entered_at\":\"2027-03-01T09:00:00.152Z\",\"withdrawal\":null}"}
{"caller":"carl","method":"GET","path":"/declarations/0668a13e0a7500784a494ef25d4de3d7","key":"","body":"","status":200,"reply":"{\"id\":\"0668a13e0a7500784a494ef25d4de3d7\",\"supplier\":\"​\",\"origin\":\"AE\",\"valid_from\":\"2027-02-19\",\"valid_until\":\"2027-03-31\",\"part_numbers\":[\"M-1\"],\"entered_by\":\"carl\",\"entered_at\":\"2027-03-01T09:00:00.160Z\",\"withdrawal\":null}"}
{"caller":"carl","method":"GET","path":"/declarations/0668a13e0a7500784a494ef25d4de3d7/rulings","key":"","body":"","status":200,"reply":"{\"items\":[{\"id\":\"0668a13e0b15281c2c475e6afdd000c4\",\"submitted_by\":\"carl\",\"submitted_at\":\"2027-03-01T09:00:00.201262Z\",\"judged_on\":\"2027-03-01\",\"product_id\":\"fan\",\"product_code\":\"841451\",\"destination\":\"IN\",\"customs_value\":100.00,\"standard_duty\":{\"rate\":20.00,\"amount\":20.00},\"duty\":{\"rate\":0.00,\"amount\":0.00},\"agreement\":\"india\"}],\"next\":null}"}
{"caller":"carl","method":"GET","path":"/declarations/0668a13e0a9440c7f4d0239035cb2a1a","key":"","body":"","status":200,"reply":"{\"id\":\"0668a13e0a9440c7f4d0239035cb2a1a\",\"supplier\":\"V\",\"origin\":\"UK\",\"valid_from\":\"2027-02-19\",\"valid_until\":\"2027-03-31\",\"part_numbers\":[\"M-1\"],\"entered_by\":\"carl\",\"entered_at\":\"2027-03-01T09:00:00.168Z\",\"withdrawal\":null}"}
{"caller":"carl","method":"GET","path":"/declarations/0668a13e0ab3809c2d84e51044ef7a55","key":"","body":"","status":200,"reply":"{\"id\":\"0668a13e0ab3809c2d84e51044ef7a55\",\"supplier\":\"X\",\"origin\":\"AE\",\"valid_from\":\"2027-02-19\",\"valid_until\":\"2027-03-31\",\"part_numbers\":[\"​\",\" M-1\"],\"entered_by\":\"carl\",\"entered_at\":\"2027-03-01T09:00:00.176Z\",\"withdrawal\":null}"}
{"caller":"carl","method":"GET","path":"/rulings/0668a13e0ad6a82c5e423bc78a2eb18d","key":"","body":"","status":200,"reply":"{\"id\":\"0668a13e0ad6a82c5e423bc78a2eb18d\",\"submitted_by\":\"carl\",\"submitted_at\":\"2027-03-01T09:00:00.185102Z\",\"judged_on\":\"2027-03-01\",\"product_id\":\"fan\",\"product_code\":\"841451\",\"destination\":\"IN\",\"customs_value\":62.50,\"standard_duty\":{\"rate\":20.00,\"amount\":12.50},\"duty\":{\"rate\":0.00,\"amount\":0.00},\"agreement\":\"india\",\"declarations_used\":[],\"evidence_until\":null,\"verdicts\":[{\"agreement\":\"britain\",\"outcome\":\"destination_not_covered\",\"origin\":\"AE\",\"duty\":{\"rate\":20.00,\"amount\":12.50},\"missed_duty\":null,\"blockers\":[],\"assemblies\":[{\"id\":\"fan\",\"origin\":\"AE\",\"rule_code\":\"84\",\"rule\":{\"min_local_share\":40.00,\"needs\":\"both\",\"rate\":0.00},\"value\":62.50,\"local_value\":25.00,\"local_share\":40.00,\"meets_share\":true,\"shortfall\":0.00,\"meets_code_change\":null},{\"id\":\"middle\",\"origin\":\"AE\",\"rule_code\":\"84\",\"rule\":{\"min_local_share\":40.00,\"needs\":\"both\",\"rate\":0.00},\"value\":25.00,\"local_value\":10.00,\"local_share\":40.00,\"meets_share\":true,\"shortfall\":0.00,\"meets_code_change\":null},{\"id\":\"inner\",\"origin\":\"AE\",\"rule_code\":\"84\",\"rule\":{\"min_local_share\":40.00,\"needs\":\"both\",\"rate\":0.00},\"value\":10.00,\"local_value\":4.00,\"local_share\":40.00,\"meets_share\":true,\"shortfall\":0.00,\"meets_code_change\":null}]},{\"agreement\":\"india\",\"outcome\":\"qualifies\",\"origin\":\"AE\",\"duty\":{\"rate\":0.00,\"amount\":0.00},\"missed_duty\":null,\"blockers\":[],\"assemblies\":[{\"id\":\"fan\",\"origin\":\"AE\",\"rule_code\":\"84\",\"rule\":{\"min_local_share\":40.00,\"needs\":\"both\",\"rate\":0.00},\"value\":62.50,\"local_value\":25.00,\"local_share\":40.00,\"meets_share\":true,\"shortfall\":0.00,\"meets_code_change\":null},{\"id\":\"middle\",\"origin\":\"AE\",\"rule_code\":\"84\",\"rule\":{\"min_local_share\":40.00,\"needs\":\"both\",\"rate\":0.00},\"value\":25.00,\"local_value\":10.00,\"local_share\":40.00,\"meets_share\":true,\"shortfall\":0.00,\"meets_code_change\":null},{\"id\":\"inner\",\"origin\":\"AE\",\"rule_code\":\"84\",\"rule\":{\"min_local_share\":40.00,\"needs\":\"both\",\"rate\":0.00},\"value\":10.00,\"local_value\":4.00,\"local_share\":40.00,\"meets_share\":true,\"shortfall\":0.00,\"meets_code_change\":null}]}],\"product\":{\"kind\":\"assembled\",\"id\":\"fan\",\"code\":\"841451\",\"work_cost\":0.00,\"parts\":[{\"kind\":\"assembled\",\"id\":\"middle\",\"code\":\"841451\",\"work_cost\":0.00,\"parts\":[{\"kind\":\"assembled\",\"id\":\"inner\",\"code\":\"841451\",\"work_cost\":4.00,\"parts\":[{\"kind\":\"bought\",\"id\":\"motor\",\"code\":\"850110\",\"cost\":6.00}]},{\"kind\":\"bought\",\"id\":\"blades\",\"code\":\"841490\",\"cost\":15.00}]},{\"kind\":\"bought\",\"id\":\"guard\",\"code\":\"841490\",\"cost\":37.50}]}}"}
{"caller":"carl","method":"GET","path":"/rulings/0668a13e0af5e8c2a3c382eb098fccbf","key":"","body":"","status":200,"reply":"{\"id\":\"0668a13e0af5e8c2a3c382eb098fccbf\",\"submitted_by\":\"carl\",\"submitted_at\":\"2027-03-01T09:00:00.193182Z\",\"judged_on\":\"2027-03-01\",\"product_id\":\"fan\",\"product_code\":\"841451\",\"destination\":\"IN\",\"customs_value\":100.00,\"standard_duty\":{\"rate\":20.00,\"amount\":20.00},\"duty\":{\"rate\":0.00,\"amount\":0.00},\"agreement\":\"india\",\"declarations_used\":[],\"evidence_until\":\"2027-03-31\",\"verdicts\":[{\"agreement\":\"britain\",\"outcome\":\"destination_not_covered\",\"origin\":\"AE\",\"duty\":{\"rate\":20.00,\"amount\":20.00},\"missed_duty\":null,\"blockers\":[],\"assemblies\":[]},{\"agreement\":\"india\",\"outcome\":\"qualifies\",\"origin\":\"AE\",\"duty\":{\"rate\":0.00,\"amount\":0.00},\"missed_duty\":null,\"blockers\":[],\"assemblies\":[]}],\"product\":{\"kind\":\"bought\",\"id\":\"fan\",\"code\":\"841451\",\"cost\":100.00,\"declaration\":{\"supplier\":\"​\",\"origin\":\"AE\",\"valid_from\":\"2027-02-19\",\"valid_until\":\"2027-03-31\"}}}"}
{"caller":"carl","method":"GET","path":"/rulings/0668a13e0b15281c2c475e6afdd000c4","key":"","body":"","status":200,"reply":"{\"id\":\"0668a13e0b15281c2c475e6afdd000c4\",\"submitted_by\":\"carl\",\"submitted_at\":\"2027-03-01T09:00:00.201262Z\",\"judged_on\":\"2027-03-01\",\"product_id\":\"fan\",\"product_code\":\"841451\",\"destination\":\"IN\",\"customs_value\":100.00,\"standard_duty\":{\"rate\":20.00,\"amount\":20.00},\"duty\":{\"rate\":0.00,\"amount\":0.00},\"agreement\":\"india\",\"declarations_used\":[{\"item\":\"fan\",\"declaration\":\"0668a13e0a7500784a494ef25d4de3d7\",\"origin\":\"AE\"}],\"evidence_until\":\"2027-03-31\",\"verdicts\":[{\"agreement\":\"britain\",\"outcome\":\"destination_not_covered\",\"origin\":\"AE\",\"duty\":{\"rate\":20.00,\"amount\":20.00},\"missed_duty\":null,\"blockers\":[],\"assemblies\":[]},{\"agreement\":\"india\",\"outcome\":\"qualifies\",\"origin\":\"AE\",\"duty\":{\"rate\":0.00,\"amount\":0.00},\"missed_duty\":null,\"blockers\":[],\"assemblies\":[]}],\"product\":{\"kind\":\"bought\",\"id\":\"fan\",\"code\":\"841451\",\"cost\":100.00,\"source\":{\"supplier\":\"​\",\"part_number\":\"M-1\"}}}"}
{"caller":"carl","method":"GET","path":"/rulings/0668a13e0b3468cbd72d450dd755b976","key":"","body":"","status":200,"reply":"{\"id\":\"0668a13e0b3468cbd72d450dd755b976\",\"submitted_by\":\"carl\",\"submitted_at\":\"2027-03-01T09:00:00.209342Z\",\"judged_on\":\"2027-03-01\",\"product_id\":\"fan\",\"product_code\":\"841451\",\"destination\":\"UK\",\"customs_value\":100.00,\"standard_duty\":{\"rate\":20.00,\"amount\":20.00},\"duty\":{\"rate\":0.00,\"amount\":0.00},\"agreement\":\"britain\",\"declarations_used\":[],\"evidence_until\":\"2027-03-31\",\"verdicts\":[{\"agreement\":\"britain\",\"outcome\":\"qualifies\",\"origin\":\"AE\",\"duty\":{\"rate\":0.00,\"amount\":0.00},\"missed_duty\":null,\"blockers\":[],\"assemblies\":[{\"id\":\"fan\",\"origin\":\"AE\",\"rule_code\":\"84\",\"rule\":{\"min_local_share\":40.00,\"needs\":\"both\",\"rate\":0.00},\"value\":100.00,\"local_value\":50.00,\"local_share\":50.00,\"meets_share\":true,\"shortfall\":0.00,\"meets_code_change\":null}]},{\"agreement\":\"india\",\"outcome\":\"destination_not_covered\",\"origin\":null,\"duty\":{\"rate\":20.00,\"amount\":20.00},\"missed_duty\":null,\"blockers\":[],\"assemblies\":[{\"id\":\"fan\",\"origin\":null,\"rule_code\":\"84\",\"rule\":{\"min_local_share\":40.00,\"needs\":\"both\",\"rate\":0.00},\"value\":100.00,\"local_value\":10.00,\"local_share\":10.00,\"meets_share\":false,\"shortfall\":30.00,\"meets_code_change\":null}]}],\"product\":{\"kind\":\"assembled\",\"id\":\"fan\",\"code\":\"841451\",\"work_cost\":10.00,\"parts\":[{\"kind\":\"bought\",\"id\":\"blades\",\"code\":\"841490\",\"cost\":50.00},{\"kind\":\"bought\",\"id\":\"motor\",\"code\":\"850110\",\"cost\":40.00,\"declaration\":{\"supplier\":\"W\",\"origin\":\"UK\",\"valid_from\":\"2027-02-19\",\"valid_until\":\"2027-03-31\"}}]}}"}
