import keys
import server/scenarios { wait }
import ./helpers { enroll, lock_site, log_in, test_keys, with_server }

with scenarios
with Keys, keys.KeyChecks = test_keys()

test "an instructor sets up a site, and students read it" {
  with_server(() => {
    prof = log_in("prof")
    ann = enroll(prof, "ann")
    site = helpers.add_site(prof, "Flow 1")
    expect prof.post("/sites/{site}/specimens", `{"specimens":["e"]}`).status() == 201
    expect prof.put("/sites/{site}/limit", `{"max_deviation":80}`).status() == 200

    shown = ann.get("/sites/{site}")
    expect shown.text_at("name") == "Flow 1" and shown.int_at("max_deviation") == 80
    expect shown.int_at("specimens.size") == 5 and shown.text_at("specimens.4.name") == "e"
    expect ann.get("/sites").int_at("items.0.id") == site
    expect ann.get("/sites/99").status() == 404

    expect ann.post("/sites", `{"name":"Mine","max_deviation":50}`).status() == 403
    expect ann.post("/sites/{site}/specimens", `{"specimens":["f"]}`).status() == 403
    expect ann.put("/sites/{site}/limit", `{"max_deviation":900}`).status() == 403
    expect lock_site(ann, site).status() == 403
  })
}

test "names are unique, and a bad site isn't saved" {
  with_server(() => {
    prof = log_in("prof")
    site = helpers.add_site(prof, "Flow 1")
    expect prof.post("/sites/{site}/specimens", `{"specimens":["e","a"]}`).status() == 409
    expect prof.get("/sites/{site}").int_at("specimens.size") == 4

    expect prof.post("/sites", `{"name":"Flow 1","max_deviation":50}`).status() == 409
    expect prof.post("/sites", `{"name":"B","max_deviation":50,"specimens":["a","a"]}`).status()
      == 409
    expect prof.post("/sites", `{"name":"B","max_deviation":50,"specimens":["a "]}`).status() == 400
    expect prof.post("/sites", `{"name":"","max_deviation":50}`).contains("1 to 100 characters")
    expect prof.post("/sites", `{"name":"B","max_deviation":-1}`).status() == 400
    expect prof.get("/sites").int_at("items.size") == 1
  })
}

// Names are often pasted from a spreadsheet or a web page, and can't be corrected once they're
// saved.
test "a name that only looks like another is refused, so that no specimen is listed twice" {
  with_server(() => {
    prof = log_in("prof")
    path = "/sites/{helpers.add_site(prof, "Flow 1")}/specimens"
    for unseen in ["\u{a0}", "\u{3000}", "\u{200b}", "\u{feff}", "\u{ad}", "\u{b}", "\r", "\t"] {
      for name in ["a{unseen}", "{unseen}a", "Flow{unseen}1", "{unseen}"] {
        specimens = json.object().put("specimens", [name])
        expect prof.post(path, specimens.finish()).status() == 400
        site = json.object().put("name", name).put("max_deviation", 50)
        expect prof.post("/sites", site.finish()).status() == 400
      }
    }

    names: List<Text> = ["Hekla 3/b (580°C)", "Þórsmörk", "玄武洞", "я".repeat(100)]
    expect prof.post(path, json.object().put("specimens", names).finish()).status() == 201
  })
}

test "a site has at most 200 specimens" {
  with_server(() => {
    prof = log_in("prof")
    path = "/sites/{helpers.add_site(prof, "Flow 1")}/specimens"
    more = json.object().put("specimens", List.filled_by(196, n => "core {n}")).finish()
    expect prof.post(path, more).int_at("specimens.size") == 200
    expect prof.post(path, `{"specimens":["e"]}`).text_at("code") == "too_many_specimens"
  })
}

test "a locked site doesn't change" {
  with_server(() => {
    prof = log_in("prof")
    site = helpers.add_site(prof, "Flow 1")
    locked_at = lock_site(prof, site).text_at("locked_at")
    wait(1m)
    expect lock_site(prof, site).text_at("locked_at") == locked_at
    expect prof.put("/sites/{site}/limit", `{"max_deviation":80}`).text_at("code") == "site_locked"
    expect prof.post("/sites/{site}/specimens", `{"specimens":["e"]}`).text_at("code")
      == "site_locked"
  })
}
