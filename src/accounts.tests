import server/scenarios { TestClient, as_user, start }
import ./scenes { account_id, announce, close, refusal, send_password, sign_up, with_server }

test "logging out ends that token, and no other" with scenarios {
  with_server(() => {
    sale = announce(scenes.log_in("olga"))
    first = scenes.enter(sale, "eve", scenes.Form { name: "Eve" })
    second = scenes.log_in("eve")
    expect first.post("/logout", "").status() == 204
    expect [first, second].map(eve => eve.get("{sale}/entry").status()) == [401, 200]
  })
}

test "a new ORGANIZER_PASSWORD is ignored" with scenarios {
  with_server(() => {
    olga = scenes.log_in("olga")
    start(["ORGANIZER_NAME=olga", "ORGANIZER_PASSWORD=another password"])
    expect send_password("/login", "olga", "another password").status() == 401
    for organizer in [olga, scenes.log_in("olga")] {
      expect organizer.post("/sales", scenes.sale_terms()).status() == 201
    }
  })
}

// Returns the path of a sale's reviews, which only staff may list.
fn reviews_of_a_sale(organizer: TestClient) -> Text {
  sale = announce(organizer)
  close(sale)
  "{sale}/reviews"
}

test "an account that's named with an email address is appointed by its id" with scenarios {
  with_server(() => {
    olga = scenes.log_in("olga")
    reviews = reviews_of_a_sale(olga)
    joined = send_password("/join", "rita@shop.example")
    (rita, ritas_id) = (as_user("rita").with_login(joined), joined.text_at("id"))
    impostor = sign_up(ritas_id)
    expect account_id("rita@shop.example") == ritas_id

    for name in ["rita@shop.example", "rita%40shop.example", "nobody@shop.example"] {
      for reply in [olga.put("/reviewers/{name}", ""), olga.delete("/reviewers/{name}")] {
        expect refusal(reply) == "400 use_id" and reply.contains("joining or logging in")
      }

      expect rita.get(reviews).status() == 403
    }

    expect olga.put("/reviewers/{ritas_id}", "").status() == 204
    expect rita.get(reviews).status() == 200
    expect impostor.get(reviews).status() == 403

    expect olga.delete("/reviewers/{ritas_id}").status() == 204
    expect rita.get(reviews).status() == 403
  })
}

test "only an organizer appoints, by a name or an id, and they stay the organizer" with scenarios {
  with_server(() => {
    (olga, sam, ann) = (scenes.log_in("olga"), sign_up("sam"), sign_up("ann"))
    expect olga.put("/reviewers/sam", "").status() == 204
    expect olga.put("/reviewers/nobody", "").status() == 404

    for own in ["/reviewers/olga", "/reviewers/{account_id("olga")}"] {
      expect olga.put(own, "").status() == 403 and olga.delete(own).status() == 403
    }

    names = [account_id("ann"), account_id("sam"), "ann@shop.example"]
    for caller in [sam, ann] {
      for path in names.map(it => "/reviewers/{it}") {
        expect caller.put(path, "").status() == 403 and caller.delete(path).status() == 403
      }
    }

    reviews = reviews_of_a_sale(olga)
    expect [sam, ann].map(it => it.get(reviews).status()) == [200, 403]
  })
}

table Piece | text: Str {
  word      | "Rita"
  accented  | "é"
  at        | "@"
  domain    | "@shop.example"
  slash     | "/"
  percent   | "%40"
  plus      | "+"
}

type Pieces = List<Piece> where 1 <= it.size <= 3

test "anyone who can join can be appointed and dismissed, but never by an address" (pieces: Pieces)
    with scenarios {
  with_server(() => {
    olga = scenes.log_in("olga")
    reviews = reviews_of_a_sale(olga)
    name = pieces.map(piece => piece.text).join("")
    by_name = "/reviewers/{name.percent_encode()}"
    is_address = pieces[1..].any(piece => piece is :at | :domain)
    if is_address { expect refusal(olga.put(by_name, "")) == "400 use_id" }

    reply = send_password("/join", name)
    if reply.status() == 400 { return }  // The name isn't allowed.
    joined = as_user("joined").with_login(reply)
    if is_address { expect refusal(olga.put(by_name, "")) == "400 use_id" }
    expect joined.get(reviews).status() == 403

    by_id = "/reviewers/{reply.text_at("id")}"
    paths: List<Text> = if is_address { [by_id] } else { [by_id, by_name] }
    for path in paths {
      expect olga.put(path, "").status() == 204 and joined.get(reviews).status() == 200
      expect olga.delete(path).status() == 204 and joined.get(reviews).status() == 403
    }
  })
}
