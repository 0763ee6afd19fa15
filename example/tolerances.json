{"unit": "m", "side": 0.05, "gain_against_loss": 0.1, "partition": 0.15}
