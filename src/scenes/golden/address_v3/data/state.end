
4231415064 2925 10 2 1958
