// Which folders are packages, and under what paths. These tests run the real main.
import server/scenarios
import ./fixtures { clean_report, with_code }
import ./report_fixtures { lone_call, title }

// A file that calls Hash on line 6.
fn hashing(package: Str, key: Str) -> Text {
  "package {package}\n\nimport \"example.com/kv\"\n\nfunc Key() \{\n\tkv.Hash(\"{key}\")\n}\n"
}

fn hash_section(file: Str, key: Str) -> Text {
  example = "import \"example.com/kv\"\n\nfunc example() \{\n  kv.Hash(\"{key}\")\n}"
  lone_call("Hash", "Hash", "{file}:6", example)
}

test "a project below a folder named vendor votes, and vendored copies don't" with scenarios {
  with_code(
    [
      ("vendor/billing/go.mod", "module example.com/billing\n"),
      ("vendor/billing/billing.go", hashing("billing", "billing")),
      ("shop/go.mod", "module example.com/shop\n"),
      ("shop/shop.go", "package shop\n"),
      ("shop/vendor/example.com/cart/go.mod", "module example.com/cart\n"),
      ("shop/vendor/example.com/cart/cart.go", hashing("cart", "cart")),
      ("shop/vendor/example.com/tax/tax.go", hashing("tax", "tax")),
      ("till/go.mod", "module example.com/till\n"),
      (
        "till/vendor/modules.txt",
        "# example.com/coin v1.0.0 => example.com/fork v1.0.0\nexample.com/coin\n",
      ),
      ("till/vendor/example.com/coin/go.mod", "module example.com/fork\n"),
      ("till/vendor/example.com/coin/coin.go", hashing("coin", "coin")),
    ],
    () => expect clean_report() == title + hash_section("vendor/billing/billing.go", "billing"),
  )
}

test "a module cache's escaped name is matched to its imports" with scenarios {
  folder = "example.com/!burnt!sushi/store@v1.0.0"
  store = `package store; import "example.com/kv"; func New() *kv.DB { return nil }`
  code = `
    package a

    import "example.com/BurntSushi/store"

    func Stop() {
      db := store.New()
      db.Close()
    }
    `
  example = code.trim_prefix("package a\n\n").replace("Stop", "example")
  with_code(
    [("{folder}/store.go", store), ("{folder}/key.go", hashing("store", "key")), ("a/a.go", code)],
    () => {
      expect clean_report()
        == title
          + lone_call("DB.Close", "DB.Close", "a/a.go:7", example)
          + hash_section("{folder}/key.go", "key")
    },
  )
}

test "a go.mod can name its module in a block" with scenarios {
  go_mod = "// The store.\nmodule (\n\t// Its path.\n\texample.com/kv\n)\n\ngo 1.24\n"
  with_code([("kv/go.mod", go_mod), ("a/a.go", hashing("a", "a"))], () => {
    expect clean_report() == title + hash_section("a/a.go", "a")
  })
}
