# Ship It by Friday

A terminal game about a tiny software studio and the bugs that hide in its product.
