
480508152 8785 20 2 4524
