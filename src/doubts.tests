expect Reason.unsettled_start.description.contains("noise floor")
