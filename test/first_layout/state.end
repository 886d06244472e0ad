
1616226487 2645 11 2 1536
