// Tries every choice and order of a few lots.
part of suggestion

// Goes through the baskets of one lot, then those of two, and so on.
fn Market.best_of_all(self, firsts: [Purchase]) -> Basket {
  proved require every purchase in firsts { @is_next([], purchase) }
  claim if succeeds { @is_basket(result) }

  var best = Basket(), baskets: List<Basket> = firsts.map(purchase => [purchase])
  while baskets.max_by(basket => merit(basket)) is some(top) {
    invariant @is_basket(best) and every basket in baskets { @is_basket(basket) }

    if merit(top) > merit(best) { best = top }

    longer = tasks.map(baskets, max_tasks: 4, basket => @one_longer(basket, firsts))
    prove every some_baskets in longer {
      every basket in some_baskets { @is_basket(basket) }
    }

    baskets.clear()
    for more in longer { baskets += more }
  }

  best
}

fn Market.one_longer(self, basket: [Purchase], firsts: [Purchase]) -> List<Basket> {
  claim if succeeds and @is_basket(basket) {
    every longer in result { @is_basket(longer) }
  }

  var baskets = List<Basket>()
  for first in firsts {
    longer = @buy_in_turn_in_background(basket, [first.offer])
    if longer.size > basket.size { baskets.push(longer) }
  }

  baskets
}
