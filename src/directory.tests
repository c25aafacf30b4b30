import server/scenarios { anonymous, kill, start }
import ./helpers/scene { signed_in, with_server }

with scenarios

test "the operator adds a carrier once, and it outlasts a crash" {
  with_server(() => {
    operator = signed_in("operator")
    north = `{"id":"north","name":"North Tel"}`
    expect anonymous().post("/carriers", north).status() == 401
    expect operator.post("/carriers", `{"id":"North","name":"North Tel"}`).status() == 400
    expect operator.post("/carriers", north).status() == 201

    kill()
    start([])
    expect operator.post("/carriers", north).text_at("error") == "taken"
  })
}

test "only the operator adds a company, and only under a valid organization number" {
  with_server(() => {
    operator = signed_in("operator")
    mill = `{"org_number":"556016-0680","name":"Mill AB"}`
    expect scene.new_carrier(operator, "north").post("/companies", mill).status() == 403
    expect operator.post("/companies", mill.replace("0680", "0681")).status() == 400
    expect operator.post("/companies", mill).status() == 201
    expect operator.post("/companies", mill).text_at("error") == "taken"
  })
}
