import server/scenarios { anonymous }
import ./scenes { log_in, sale_terms, sign_up, with_server }

test "only an organizer can announce a sale" with scenarios {
  with_server(() => {
    expect anonymous().post("/sales", sale_terms()).status() == 401
    expect sign_up("ann").post("/sales", sale_terms()).status() == 403
    expect log_in("olga").post("/sales", sale_terms()).status() == 201
  })
}

test "a sale can't close in the past" with scenarios {
  with_server(() => {
    expect log_in("olga").post("/sales", sale_terms(closes_in: -1s)).status() == 400
  })
}
