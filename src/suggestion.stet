// Chooses which lots a budget should buy, and in what order.
//
// Each purchase leaves less for the next to cover, so a lot is planned again after each choice of
// lots before it. Those plans are the very ones that buying would give.
import cores
import error
import random
import tasks
import ./demand { Batch }
import ./layout { Allowance }
import ./lots { Price }
import ./offers { Offer }
import ./outlook { Outlook }
import ./plan
import ./ranking { Deal }
import ./timber { Sawlog }

part suggestion/basket
part suggestion/every_basket
part suggestion/down_the_ranking
part suggestion/random_search

// This many lots have 325 choices and orders, and each is tried.
const few_lots = 5

// The oldest offer comes first.
pub data Market { offers: [Offer], needs: [Batch], allowance: Allowance, budget: Price }

pub fn Market.suggest(self) -> List<Purchase> {
  claim if succeeds { @is_basket(result) and @leaves_nothing(result) }

  // `firsts` has what each lot would give if it were bought first.
  all = List.filled_by(@offers.size, i => Size(i))
  firsts = @choices_after([], all)
  var basket = if firsts.size <= few_lots { @best_of_all(firsts) } else { @best_found(firsts) }

  // Dropping a lot frees a place and some money, and adding one may leave another with no use. Each
  // turn covers more, so this ends.
  taste = Taste { place_cost: F64(@budget.units) / most_lots, trust: trusts[0] }
  loop {
    // Offers are bought in the order that they're listed, so the most promising get the free
    // places. The rest follow because the shortlist is short, and no useful lot may be left out.
    in_order = @shortlist(basket, firsts, taste) + copy all
    fuller = @buy_in_turn_in_background(basket, in_order)
    if fuller.size == basket.size { return basket }
    basket = @trim(fuller)
  }
}

// Starts from going down the ranking or from the largest lot, whichever is better.
fn Market.best_found(self, firsts: [Purchase]) -> Basket {
  proved require every purchase in firsts { @is_next([], purchase) }
  claim if succeeds { @is_basket(result) }

  var best = @down_the_ranking(firsts)
  for purchase in firsts {
    if merit([purchase]) > merit(best) { best = [purchase] }
  }

  @trim(@improve(best, firsts))
}

// Drops lots for as long as the others cover as much without one.
fn Market.trim(self, take basket: Basket) -> Basket {
  proved require @is_basket(basket)
  claim if succeeds { @is_basket(result) }

  loop {
    invariant @is_basket(basket)

    shorter = tasks.map_index(basket.size, max_tasks: 4, at => {
      @buy_in_turn_in_background(basket[..at], offers_of(basket[at + 1..]))
    })

    prove every tried in shorter { @is_basket(tried) }
    best = shorter.max_by(tried => merit(tried)) else return basket
    if volume(best) < volume(basket) { return basket }
    basket = best
  }
}
