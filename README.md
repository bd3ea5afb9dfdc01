# walkers
Routes for creatures of different sizes through an editable world of blocks.
