
3007311821 15726 28 2 5708
