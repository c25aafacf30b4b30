// What the tests of the routes share. They run the real server on a simulated network, disk and
// clock.
import json
import server/scenarios { TestClient, anonymous, as_user }
import ./main

pub fn with_server(scene: fn()) {
  scenarios.run(
    main.main,
    settings: ["OPERATOR_NAME=operator", "OPERATOR_PASSWORD=operator password"],
    scene,
  )
}

pub fn log_in(name: Str) -> TestClient {
  login = json.object().put("name", name).put("password", "{name} password").finish()
  as_user(name).with_login(anonymous().post("/login", login))
}
