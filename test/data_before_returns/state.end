
2758840334 9233 9 3 6706

