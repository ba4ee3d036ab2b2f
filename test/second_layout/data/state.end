
774952481 4235 18 2 2339
