import ./basket { Place }
import ./market { max_shares }
import ./samples { budget, offer, offering, quantity, sale, with_commission }

// Quotes the order, if it takes all that it can of the offers at these places.
fn quote_of(order: Order, places: [(Size, Size)]) -> Quote {
  markets = [
    offering([offer(10, 9)], fee: 100, name: "EAST"),
    offering([offer(5, 11), offer(2, 10)], fee: 1, name: "WEST"),
  ]
  var basket = Basket(order, markets)
  for (market, offer) in places { basket.add_up_to(Place { market, offer }, max_shares) }

  Quote(basket)
}

test "a quote lists only the markets and the offers that it uses" {
  expect json.encode(quote_of(quantity(3), [(1, 1)]))
    == `{"shares":2,"cost":21.0000,"fees":1.0000,"average_price":10.5000,"unfilled_shares":1,`
      + `"split":[{"market":"WEST","as_of":"1970-01-01T00:00:00Z","shares":2,"fee":1.0000,`
      + `"cost":21.0000,"fills":[{"offer":1,"price":10.0000,"shares":2}]}]}`
}

test "the average price includes fees, and is rounded up" {
  quote = quote_of(budget(40), [(1, 0)])
  expect quote.cost == 34 and quote.average_price == 11.3334
  expect quote.unspent_budget == 6 and quote.unfilled_shares is none
}

test "an empty quote has no average price" {
  expect json.encode(quote_of(budget(40), []))
    == `{"shares":0,"cost":0.0000,"fees":0.0000,"unspent_budget":40.0000,"split":[]}`
}

test "a sale's quote has proceeds and bids" {
  expect json.encode(quote_of(sale(3), [(1, 1)]))
    == `{"shares":2,"proceeds":19.0000,"fees":1.0000,"average_price":9.5000,"unfilled_shares":1,`
      + `"split":[{"market":"WEST","as_of":"1970-01-01T00:00:00Z","shares":2,"fee":1.0000,`
      + `"proceeds":19.0000,"fills":[{"bid":1,"price":10.0000,"shares":2}]}]}`
}

test "a sale's average price is after fees, and is rounded down" {
  quote = quote_of(sale(3), [(1, 0)])
  expect quote.proceeds == 32 and quote.average_price == 10.6666
}

test "a sale with a target has a shortfall, which is never negative" {
  expect quote_of(sale(3, target: 32.0001), [(1, 0)]).shortfall == 0.0001
  expect quote_of(sale(3, target: each(32, 31)), [(1, 0)]).shortfall == 0
  expect json.encode(quote_of(sale(3, target: 40), []))
    == `{"shares":0,"proceeds":0.0000,"fees":0.0000,"shortfall":40.0000,"split":[]}`
}

test "a commission is in the quote's totals, and in no market's" {
  expect json.encode(quote_of(with_commission(budget(30), 0.5), [(1, 1)]))
    == `{"shares":2,"cost":21.5000,"fees":1.5000,"commission":0.5000,"average_price":10.7500,`
      + `"unspent_budget":8.5000,"split":[{"market":"WEST","as_of":"1970-01-01T00:00:00Z",`
      + `"shares":2,"fee":1.0000,"cost":21.0000,"fills":[{"offer":1,"price":10.0000,"shares":2}]}]}`

  sold = quote_of(with_commission(sale(3, target: 32), 0.5), [(1, 0)])
  expect sold.proceeds == 31.5 and sold.shortfall == 0.5 and sold.average_price == 10.5
  expect sold.fees == 1.5 and sold.split[0].proceeds == 32
}

test "an empty quote charges no commission, and says so" {
  expect json.encode(quote_of(with_commission(budget(40), 5), []))
    == `{"shares":0,"cost":0.0000,"fees":0.0000,"commission":0.0000,"unspent_budget":40.0000,`
      + `"split":[]}`
}
