.status { white-space: normal; }
