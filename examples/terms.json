{ "grace_days": 30 }
