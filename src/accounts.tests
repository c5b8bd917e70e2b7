import server/scenarios { anonymous }
import ./scenes { with_server }

test "each role adds and removes only the roles below it" with scenarios {
  with_server(() => {
    owner = scenes.log_in("owner")
    expect scenes.add_member(owner, "maura", "office").status() == 201
    maura = scenes.log_in("maura")
    expect scenes.add_member(maura, "nora", "office").status() == 403
    pat_id = scenes.add_member(maura, "pat", "driver").text_at("id")
    pat = scenes.log_in("pat")
    expect scenes.add_member(pat, "sean", "driver").status() == 403
    expect pat.get("/members").status() == 403
    expect maura.get("/members").int_at("members.size") == 3

    owner_id = anonymous().post("/login", "name=owner&password=owner+password", :form).text_at("id")
    expect maura.delete("/members/{owner_id}").status() == 403
    expect maura.delete("/members/{pat_id}").status() == 204
    expect pat.post("/logout", "").status() == 401
  })
}

test "a new password ends the old sessions" with scenarios {
  with_server(() => {
    owner = scenes.log_in("owner")
    wrong = `{"old_password":"a wrong guess","password":"something longer"}`
    expect owner.put("/password", wrong).status() == 403
    changed = owner.put("/password", wrong.replace("a wrong guess", "owner password"))
    expect owner.get("/members").status() == 401
    expect owner.with_login(changed).get("/members").status() == 200
  })
}
