
1359471099 12375 26 6 6719
