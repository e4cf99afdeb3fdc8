# numprep
A Stet package that learns how to fill, clip and reshape numeric features from training data, and then applies the same frozen recipe to new data.
