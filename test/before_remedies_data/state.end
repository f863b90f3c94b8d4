
654631376 8123 20 2 4940
