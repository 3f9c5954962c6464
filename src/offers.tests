import server/scenarios
import ./scenes { Form, announce, enter, log_in, offer_of, run_draw, with_server }

test "each household in turn gets its best item, from a warehouse that delivers" with scenarios {
  with_server(() => {
    olga = log_in("olga")
    sale = announce(olga, """
      [\{"id":"north","delivers_to":["11"],"stock":\{"console":5}},
       \{"id":"south","delivers_to":["56"],"stock":\{"console":1,"phone":1}}]
      """)

    shoppers = ["ann", "bo", "cy"].map(name => {
      enter(sale, name, Form { name, ranking: ["phone", "console"] })
    })

    expect run_draw(olga, sale, shoppers).map(each => offer_of(sale, each))
      == ["phone from south, open", "console from south, open", "none"]
  })
}

test "a second account's ranking and address bring its household nothing" with scenarios {
  with_server(() => {
    olga = log_in("olga")
    sale = announce(olga, """
      [\{"id":"north","delivers_to":["11"],"stock":\{"console":5}},
       \{"id":"south","delivers_to":["56"],"stock":\{"console":0,"phone":5}}]
      """)

    shoppers = [
      enter(sale, "eve1", Form { name: "Eve" }),
      enter(sale, "eve2", Form { name: "Eve", postcode: "110001" }),
      enter(sale, "eve3", Form { name: "Eve", ranking: ["phone"] }),
    ]

    expect run_draw(olga, sale, shoppers).all(each => offer_of(sale, each) == "none")
  })
}
