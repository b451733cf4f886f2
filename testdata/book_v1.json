{"lots":{"oat":{"method":{"temperature":20,"replicates":4,"count_days":[4,7]},"retested":[{"placed_at":"2027-03-01T09:00:00.000Z","early_counts":[{"at":"2027-03-05T09:00:00.000Z","seedlings":[70,90,80,80]}],"final_count":{"at":"2027-03-08T09:00:00.000Z","seedlings":[70,90,80,80]}}],"latest":{"growing":{"placed_at":"2027-03-08T09:00:00.000Z","counts":[{"at":"2027-03-12T09:00:00.000Z","seedlings":[63,64,59,47]}]}}},"rye":{"method":{"temperature":20,"replicates":4,"count_days":[4,7]},"retested":[],"latest":{"finished":{"placed_at":"2027-03-01T09:00:00.000Z","early_counts":[{"at":"2027-03-05T09:00:00.000Z","seedlings":[35,44,41,35]}],"final_count":{"at":"2027-03-08T09:00:00.000Z","seedlings":[59,64,59,59]}}}},"pea":{"method":{"temperature":20,"replicates":4,"count_days":[4,7]},"retested":[],"latest":{"growing":{"placed_at":"2027-03-08T09:00:00.000Z","counts":[{"at":"2027-03-12T09:00:00.000Z","seedlings":[45,49,40,57]}]}}},"bean":{"method":{"temperature":20,"replicates":4,"count_days":[4,7]},"retested":[],"latest":"waiting"}},"shelves":{"A1":{"lot":"oat","test_number":2},"A2":{"lot":"pea","test_number":1}}}
