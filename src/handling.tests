// Which of the statements that use a call's results are shown, and their steps.
import ./fixtures { trimmed }

test "what handles the results is kept, and the rest isn't" {
  code = `
    func f(path string, keys []string) error {
      db, err := kv.Open(path, nil)
      log.Print("opened")
      if err != nil { log.Print("oh"); log.Print(err); os.Getenv(""); return err }
      defer db.Close()
      log.Print(db)
      for _, key := range keys {
        err = db.Put(key, nil)
        if err != nil { continue }
        db.Put("again", nil)
      }
      return err
    }
    `
  expect trimmed("Open", code) == `
    Open, check error, defer DB.Close, DB.Put
    func example() error {
      var path string   // placeholder
      var keys []string // placeholder

      db, err := kv.Open(path, nil)
      if err != nil {
        // ...
        log.Print(err)
        // ...
        return err
      }
      defer db.Close()
      for _, key := range keys {
        err = db.Put(key, nil)
        if err != nil {
          continue
        }
        // ...
      }
      return nil
    }
    `
}

test "steps say what's done with a result, however it's written" {
  (body, steps) = each(
    (`if _, err := db.Get(""); err != nil { panic(err) }`, "DB.Get, check error"),
    (`_, err := db.Get(""); if err != nil { panic(err) }`, "DB.Get, check error"),
    (`return db.Get("")`, "DB.Get, return error"),
    (`v, err := db.Get(""); return v, err`, "DB.Get, return error"),
    (`_, err := db.Get(""); log.Print(err)`, "DB.Get, pass error on"),
    (`_, err := db.Get(""); err = db.Close(); if err != nil { panic(err) }`, "DB.Get"),
    (`v, _ := db.Get(""); if v == nil { panic("") }`, "DB.Get, test result"),
    (`v, _ := db.Get(""); for range v { break }`, "DB.Get, loop"),
    (`v, _ := db.Get(""); v = nil; kv.Encode(v)`, "DB.Get"),
    (`v, _ := db.Get(""); defer func() { kv.Encode(v) }()`, "DB.Get, defer Encode"),
    (
      `v, err := db.Get(""); if v == nil || err != nil { panic("") }`,
      "DB.Get, check error, test result",
    ),
    (`v, _ := db.Get(""); if n := len(v); n > 0 { panic("") }`, "DB.Get"),
    (`f := os.Open(); defer f.Close(); db.Get(f.Name())`, "os.Open, DB.Get"),
    (`go db.Get("")`, "go DB.Get"),
  )
  code = "func f(db *kv.DB) ([]byte, error) \{ {body}; return nil, nil }"
  expect trimmed("DB.Get", code).lines()[0] == steps
}
