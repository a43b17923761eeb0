// Joining, logging in and logging out.
import server/scenarios { anonymous }
import ./steps { is_refused, log_in, sign_up, with_server }

test "a name is taken once, a login needs its password, and a logout ends just its own token"
    with scenarios {
  with_server(() => {
    joined = sign_up("ann")
    wrong = `{"name":"ann","password":"not her password"}`
    expect is_refused(anonymous().post("/join", wrong), 409, "taken")
    expect is_refused(anonymous().post("/login", wrong), 401, "bad_password")

    logged_in = log_in("ann")
    expect logged_in.post("/logout", "").status() == 204
    expect logged_in.get("/skies").status() == 401 and joined.get("/skies").status() == 200
  })
}
