import keys
import server/scenarios { Reply, anonymous, kill, start, wait }
import server/test_db
import ./team { admin, hire, import_rows, race, show_query, statuses_of, with_server }

with scenarios
with Keys, keys.KeyChecks = team.server_keys()

fn add_earlier(fields: Str, source: Str = "web_form") {
  _ = team.add_contact(admin(), "{fields},\"collected_at\":\"2026-01-01T00:00:00Z\"", source)
}

// Such as "2 added [1] / 3 too_little []".
fn outcomes(reply: Reply) -> Text {
  expect reply.status() == 200
  rows = json.decode<Report>(reply.body).rows
  rows.map(row => "{row.row} {row.outcome.name} {json.encode(row.contact_ids)}").join(" / ")
}

fn page(id: Int) -> Reply { admin().get("/contacts/{id}") }
fn size_of(list: Str) -> Int { admin().get(list).int_at("items.size") }

fn whole_book() -> Text {
  rows = test_db.rows("""
    select t::text from contact t union all select t::text from field_value t
    union all select t::text from company t union all select t::text from note t order by 1
    """)
  "{rows}"
}

fn is_refused(reply: Reply, naming: Str) -> Bool {
  reply.status() == 400 and reply.body.contains(naming)
}

test "a known person's row is weighed as always, and is only saved once" {
  with_server(() => {
    add_earlier(`"name":"Pat Lee","email":"pat@example.com","title":"Buyer"`, "phone_call")
    rep = hire("rep")
    file = """
      Name,Email,Phone,Title
      "LEE, Pat",PAT+expo@example.com,415 555 0100,Intern
      Ann Wu,ann@example.com,,CTO
      """
    reply = import_rows(rep, file)
    expect outcomes(reply) == "2 updated [1] / 3 added [2]"
    expect reply.json_at("counts")
      == `{"added":1,"updated":1,"unchanged":0,"ambiguous":0,"too_little":0}`
    pat = page(1)
    expect pat.text_at("name.text") == "Pat Lee" and pat.text_at("title.text") == "Buyer"
    expect pat.text_at("phone.text") == "415 555 0100"
      and pat.text_at("phone.source") == "trade_show"

    expect outcomes(import_rows(rep, file)) == "2 unchanged [1] / 3 unchanged [2]"
    expect size_of("/contacts/1/values") == 7
    later = show_query.replace("06-01", "06-02")
    expect outcomes(import_rows(rep, file, later)) == "2 updated [1] / 3 updated [2]"
  })
}

test "each row sees what earlier ones did, and so it does in a preview" {
  with_server(() => {
    add_earlier(`"name":"Ann Wu","email":"info@acme.com","phone":"415 555 0000"`)
    add_earlier(`"email":"jo@x.org"`)
    (rep, before) = (hire("rep"), whole_book())
    file = """
      name,email,phone
      Bob Ray,info@acme.com,415 555 0000
      Ann Wu,ann@home.org,(415) 555-0000
      Jo Day,jo@x.org,
      ,info@acme.com,
      Ann Wu,,
      """
    expect outcomes(import_rows(rep, file, "{show_query}&preview=true"))
      == "2 added [] / 3 updated [1] / 4 updated [2] / 5 ambiguous [1] / 6 too_little []"
    expect whole_book() == before

    expect outcomes(import_rows(rep, file))
      == "2 added [3] / 3 updated [1] / 4 updated [2] / 5 ambiguous [1,3] / 6 too_little []"
    expect page(1).text_at("email.text") == "ann@home.org"
    expect page(2).text_at("name.text") == "Jo Day"
  })
}

test "a row that fits two people is skipped until they're merged" {
  with_server(() => {
    for _ in 0..2 { add_earlier(`"name":"Pat Lee","email":"pat@example.com"`) }
    (rep, file) = (hire("rep"), "name,email,company / Pat Lee,pat@example.com,Acme")
    expect outcomes(import_rows(rep, file)) == "2 ambiguous [1,2]" and size_of("/companies") == 0

    expect team.merge(admin(), 2, [1]).status() == 200
    expect outcomes(import_rows(rep, file)) == "2 updated [2]"
    expect page(2).text_at("company.text") == "Acme"
  })
}

test "a row's number with no country code is read as one in the team's country" {
  team.with_settings(["PHONE_COUNTRY_CODE=44"], () => {
    _ = team.add_contact(admin(), `"name":"Ann Wu","phone":"+44 20 7946 0958"`)
    reply = import_rows(admin(), "name,phone / Ann Wu,020 7946 0958")
    expect outcomes(reply) == "2 updated [1]" and reply.json_at("rows.0.dropped") == "[]"
  })
}

test "a spreadsheet's file finds its companies, and loses only its bad cells" {
  with_server(() => {
    rep = hire("rep")
    for _ in 0..2 { _ = team.add_company(rep, "Société Générale") }
    file = """
      \u{feff}Badge ID,First Name,Last Name,Email,Phone,Company,Note
      7,Ann,Wu,n/a,212 555 0199,SOCIETE GENERALE,Wants a demo
      ,,,,,,
      8,,Ray,ray@x.org,ask me,Globex,
      9,Ann,Wu,,212.555.0199,globex,Wants a demo
      """.replace("\n", "\r\n")
    expect is_refused(import_rows(rep, file), "Badge ID")

    reply = import_rows(rep, file, "{show_query}&ignore=badge%20id")
    expect outcomes(reply) == "2 added [1] / 4 added [2] / 5 updated [1]"
    expect [0, 1, 2].map(at => reply.json_at("rows.{at}.dropped"))
      == [`["email"]`, `["phone"]`, "[]"]
    expect page(2).text_at("name.text") == "Ray" and size_of("/companies") == 3
    expect size_of("/contacts/1/notes") == 1 and page(1).text_at("company.text") == "Globex"
    expect rep.get("/contacts/1/values").int_at("items.2.company_id") == 1
  })
}

test "yes opts a person out and holds their address, and no does nothing" {
  with_server(() => {
    add_earlier(`"name":"Pat Lee","email":"pat@example.com","opted_out":true`)
    add_earlier(`"name":"Ann Wu","email":"ann@example.com"`)
    add_earlier(`"name":"Bob Ray","email":"info@acme.com"`)
    reply = import_rows(hire("rep"), """
      name,email,opted out
      Pat Lee,pat@example.com,no
      Ann Wu,ann@example.com,YES
      Cy Fox,info@acme.com,1
      Di Lee,pat@example.com,
      Ed Orr,ed@x.org,false
      """)
    expect outcomes(reply)
      == "2 updated [1] / 3 updated [2] / 4 added [4] / 5 added [5] / 6 added [6]"
    expect [1, 2, 3, 4, 5, 6].filter(id => page(id).json_at("opted_out") == "true") == [1, 2, 4]
    expect page(3).int_at("mail_held_by") == 4 and page(5).int_at("mail_held_by") == 1
    expect team.ids_on(admin().get("/contacts?opted_out=false")) == [6]
  })
}

const pat_lee: Str = `"name":"Pat Lee","email":"pat@example.com","phone":"415 555 0100"`
const opt_out_header: Str = "name,email,phone,opted_out"

test "a yes whose email is dropped refuses the file, and one whose email is blank doesn't" {
  with_server(() => {
    add_earlier(pat_lee)
    before = whole_book()
    for email in [
      "pat@example.com;",
      "Pat Lee <pat@example.com>",
      "n/a",
      "pat@example.com\u{200b}",
    ] {
      for phone in ["415 555 0199", "415 555 0100"] {
        file = "{opt_out_header} / Ann Wu,ann@example.com,, / Pat Lee,{email},{phone},yes"
        for more in ["", "&preview=true"] {
          expect is_refused(import_rows(admin(), file, "{show_query}{more}"), "row 3")
        }
      }
    }

    expect whole_book() == before
    reply = import_rows(admin(), "{opt_out_header} / Pat Lee,,415 555 0100,yes")
    expect outcomes(reply) == "2 updated [1]" and page(1).json_at("opted_out") == "true"
  })
}

test "an address in curly quotes is dropped, and isn't taken for another" {
  with_server(() => {
    add_earlier(pat_lee)
    row = "{opt_out_header} / Pat Lee,“pat@example.com”,415 555 0100"
    expect is_refused(import_rows(admin(), "{row},yes"), "row 2")
    expect import_rows(admin(), "{row},no").json_at("rows.0.dropped") == `["email"]`
    expect page(1).text_at("email.text") == "pat@example.com"
  })
}

test "a bad row or query refuses the whole file, in a preview too" {
  with_server(() => {
    (rep, good) = (hire("rep"), "name,email,opted_out / Ann Wu,ann@x.org,no")
    for last in ["Bob Ray,bob@x.org,maybe", "Bob Ray,,yes", "Bob Ray,bob@x.org"] {
      for more in ["", "&preview=true"] {
        expect is_refused(import_rows(rep, "{good} / {last}", "{show_query}{more}"), "row 3")
      }
    }

    for (query, naming) in [
      ("{show_query}&ignore=opted_out", "opted_out"),
      ("{show_query}&preview", "preview"),
      ("{show_query}&preveiw=true", "preveiw"),
      ("{show_query}&trust=high", "trust"),
      ("source=trade_show", "collected_at"),
      ("source=trade_show&collected_at=2099-01-01T00:00:00Z", "collected_at"),
      ("source=trade_show&collected_at=1969-01-01T00:00:00Z&preview=true", "collected_at"),
      ("collected_at=2026-06-01T00:00:00Z", "source"),
    ] {
      for file in [good[..], "name"] { expect is_refused(import_rows(rep, file, query), naming) }
    }

    expect import_rows(anonymous(), good).status() == 401
    expect size_of("/contacts") == 0
  })
}

// test/large_imports.py sends the first 5,000.
test "a header alone does nothing, and too large a file is refused" {
  with_server(() => {
    rep = hire("rep")
    expect import_rows(rep, "name,a,b,", "{show_query}&ignore=a&ignore=b&ignore=").body
      == `{"counts":{"added":0,"updated":0,"unchanged":0,"ambiguous":0,"too_little":0},"rows":[]}`
    people = List.filled_by(5_001, n => "p{n}@x.org").join("\n")
    expect import_rows(rep, "email / {people}").status() == 413 and size_of("/contacts") == 0
  })
}

test "a name that suggestions can't match doesn't add its row again" {
  with_server(() => {
    add_earlier(`"name":"Pat Lee","email":"pat@x.org"`)
    add_earlier(`"email":"jo@x.org"`)
    file = "name,email,phone / Dr.,pat@x.org, / ???,jo@x.org, / -,,415 555 0100"
    expect outcomes(import_rows(admin(), file)) == "2 added [3] / 3 updated [2] / 4 added [4]"
    expect outcomes(import_rows(admin(), file))
      == "2 unchanged [3] / 3 unchanged [2] / 4 unchanged [4]"
  })
}

test "a stored company's outer spaces are ignored, and its twin doesn't stand in for it" {
  with_server(() => {
    for name in [" Acmé\u{a0}", "ACME"] { _ = team.add_company(admin(), name) }
    fields = `"email":"a@x.org","company_id":2,"collected_at":"2026-06-01T00:00:00Z"`
    _ = team.add_contact(admin(), fields, "trade_show")
    expect outcomes(import_rows(admin(), "email,company / a@x.org,ACME")) == "2 updated [1]"
    expect page(1).int_at("company.company_id") == 1
  })
}

test "texts and dates that are awkward for SQL are found again" {
  with_server(() => {
    file = `email,title,company,note / a@x.org,NULL,"{a,""b\}",NULL / a@x.org,\N,NULL,"',{}"`
    query = "source=other&collected_at=2026-06-01T00:00:00.123456789%2B02:00"
    expect outcomes(import_rows(admin(), file, query)) == "2 added [1] / 3 updated [1]"
    expect outcomes(import_rows(admin(), file, query)) == "2 unchanged [1] / 3 unchanged [1]"
  })
}

// ## Races and failures

const two_badges: Str =
  "name,email,company,note,opted_out / Ann,a@x.org,Acme,Hi,yes / Bob,b@x.org,,,"

// Counts contacts, opt-outs, values, companies and notes.
fn row_counts() -> List<Int> {
  [
    test_db.rows("select id from contact").size,
    test_db.rows("select id from contact where opted_out").size,
    test_db.rows("select id from field_value").size,
    test_db.rows("select id from company").size,
    test_db.rows("select id from note").size,
  ]
}

test "a file that two reps send at once is saved once" {
  set_time_limit(5m)
  with_server(() => {
    (ann, bob) = (hire("ann"), hire("bob"))
    replies = race(() => import_rows(ann, two_badges), () => import_rows(bob, two_badges))
    added = replies.map(reply => reply.int_at("counts.added"))
    expect added.sorted() == [0, 2] and row_counts() == [2, 1, 5, 1, 1]
  })
}

test "a yes reaches the survivor of a merge that it races with" {
  set_time_limit(5m)
  with_server(() => {
    add_earlier(`"name":"Ann","email":"a@x.org"`)
    add_earlier(`"name":"Annie"`)
    replies = race(() => import_rows(admin(), two_badges), () => team.merge(admin(), 2, [1]))
    expect statuses_of(replies) == [200, 200] and page(2).json_at("opted_out") == "true"
    expect size_of("/contacts/2/notes") == 1
  })
}

test "an import is saved whole or not at all, whatever fails" {
  set_time_limit(5m)
  with_server(() => {
    rep = admin().with_header("idempotency-key", "k")
    first = simulate(() => import_rows(rep, two_badges))
    saved = row_counts()
    expect saved == [2, 1, 5, 1, 1] or (saved.sum() == 0 and first.end is not :status(200))

    // Until Postgres sees that a stalled connection has gone, its transaction holds the key, and a
    // retry is rightly told to come back later.
    wait(20m)
    kill()
    start([])
    expect import_rows(rep, two_badges).int_at("counts.added") == 2
    expect row_counts() == [2, 1, 5, 1, 1]
  })
}
