// How an item is written where its trade isn't shown with it.
