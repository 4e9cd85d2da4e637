// Which methods are listed as a method's partners. These tests run the real main.
import server/scenarios
import ./fixtures { clean_report, with_code }
import ./report_fixtures { expect_report, heading, style }

// Returns a file of the package in this folder, with a function for each of these bodies.
fn caller(folder: Str, bodies: [Str]) -> (Text, Text) {
  functions = bodies.map(body => "func _(db *kv.DB, all []*kv.DB) \{ {body} }")
  ("{folder}/x.go", "package x; import \"example.com/kv\"; {functions.join("; ")}")
}

// Expects these paragraphs between the heading of DB.Put and its first style.
fn expect_paragraphs(files: [(Text, Text)], expected: Str) {
  with_code(files, () => {
    section = clean_report(each("", "-f DB.Put")).cut_text("## DB.Put\n\n").1 else ""
    expect section.cut_text("\n\n### ").0 == expected
  })
}

const put = `db.Put("", nil)`

test "a partner follows in more than a third of the packages that call the method" with scenarios {
  (closing, others, paragraph) = each(
    (1, 1, "\n\nOften followed by DB.Close (1 package)."),
    (1, 2, ""),
    (2, 3, "\n\nOften followed by DB.Close (2 packages)."),
    (2, 4, ""),
  )

  // A call that has no object still makes its package a caller.
  other = each(put, `all[0].Put("", nil); all[0].Close()`)
  files = List.filled_by(closing + others, at => {
    caller("p{at}", [if at < closing { "{put}; db.Close()" } else { "{other}" }])
  })

  expect_paragraphs(
    files + [caller("idle", [`db.Get(""); db.Close()`])],
    "{files.size} calls in {files.size} packages.{paragraph}",
  )
}

test "a package counts once toward a partner, and a vendored copy never" with scenarios {
  scans = `db.Put("", nil); db.Scan(""); db.Scan("")`
  (_, again) = caller("a", [scans])
  expect_paragraphs(
    [
      caller("a", [scans, scans]),
      ("a/y.go", again),
      caller("b", [put]),
      caller("c", [put]),
      caller("c/vendor/v", [scans]),
    ],
    "5 calls in 3 packages.",
  )
}

test "three partners are kept, by their packages and then the alphabet" with scenarios {
  expect_paragraphs(
    [
      caller("a", [`db.Put("", nil); db.Scan(""); db.Update(nil); db.Get(""); db.Close()`]),
      caller("b", [`db.Put("", nil); db.Update(nil)`]),
    ],
    "2 calls in 2 packages.\n\n"
      + "Often followed by DB.Update (2 packages), DB.Close (1 package), DB.Get (1 package).",
  )
}

test "what the library embeds is its own object, unless that's private" with scenarios {
  library = `
    package kv
    type conn struct{}
    func (conn) Ping() {}
    type Client struct{ conn; *DB; *Batch }
    func (Client) Quit() {}
    var Default Client
    `
  (statements, partner) = each(
    (`c.Ping(); c.Quit()`, "Client.Quit"),
    (`kv.Default.Ping(); kv.Default.Quit()`, "Client.Quit"),
    (`c.Get(""); c.DB.Close()`, "DB.Close"),
    (`c.Get(""); c.Commit()`, none),
    (`c.Ping(); kv.Default.Quit()`, none),
  )
  with_code(
    [("kv/client.go", library), caller("a", ["var c kv.Client; _ = c; {statements}"])],
    () => {
      listed = clean_report().lines().first_where(line => line.starts_with("Often"))
      expect listed?.trim_prefix("Often followed by ").trim_suffix(" (1 package).") == partner
    },
  )
}

test "an example is the same with or without --function" with scenarios {
  with_code([caller("a", [`var it *kv.Iterator; for it.Next() {}; it.Key()`])], () => {
    narrowed = clean_report("-f Iterator.Key")
    expect narrowed.contains("Steps: Iterator.Next → Iterator.Key")
    expect clean_report().starts_with(narrowed)
  })
}

test "repeats and vendored copies don't make a partner" with scenarios {
  a = `
    package a

    import "example.com/kv"

    func One(db *kv.DB) {
      db.Put("k", nil)
      db.Sync()
      db.Close()
    }

    func Two(db *kv.DB) {
      db.Put("k", nil)
      db.Sync()
      db.Close()
    }

    func Three(db *kv.DB) {
      db.Put("k", nil)
      db.Sync()
      db.Close()
    }
    `
  b = `
    package b

    import "example.com/kv"

    func Save(db *kv.DB) {
      db.Put("b", nil)
      db.Close()
    }
    `
  c = `
    package c

    import "example.com/kv"

    func Save(db *kv.DB) {
      db.Put("c", nil)
    }
    `
  cart = `
    package cart

    import "example.com/kv"

    func Save(db *kv.DB) {
      db.Put("k", nil)
      db.Sync()
      db.Close()
    }
    `
  first = `
    func example() {
      var db *kv.DB // placeholder

      db.Put("b", nil)
      db.Close()
    }
    `
  second = `
    func example() {
      var db *kv.DB // placeholder

      db.Put("c", nil)
    }
    `
  expected = heading("DB.Put", "5 calls in 3 packages.", "Often followed by DB.Close (2 packages).")
    + style("Style 1: 2 of 3 packages (67%)", "DB.Put → DB.Close", "b/b.go:6", first)
    + style("Style 2: 1 of 3 packages (33%)", "DB.Put", "c/c.go:6", second)
  expect_report([a, b, c], "-f DB.Put", expected, [("c/vendor/example.com/cart/cart.go", cart)])
}
