# Notes

## Rules that must always hold
README.md's Limits say where the program is known to fall short of these.

1. Every variable in an example is defined there, or is declared as a placeholder of the right type.
   That type has a name that its caller can write. If it can't be known, the placeholder says that it
   has a guess.
2. A calling package counts once toward a style or a partner, however often it repeats it, and a vendored
   copy never counts. Other is one style.
3. Every example names the file and the line that it came from.
4. Every call is counted in exactly one style, and a style's example is one of its own calls.
5. I'm never shown an example that doesn't compile in its caller's package. It may name that package's
   types, with a comment that says so.
6. The code in my folder is only read. It's never changed or run.
7. A call of something that the library re-exports is counted just as if the library had declared it.
8. An example shows every partner that follows its call and can be shown, and no call on one object
   passes for a call on another.
9. The styles that `--styles N` shows are the first N of the full report, unchanged.
10. A caller that checks, returns or passes on a call's error has a step for it, whichever of its other
    imports are missing.
11. An example never shows one call's error check as another's.

## Other rules

### Packages
- A library is one package. The default is the one that most of the folder's other packages import,
  leaving out vendored copies and standard libraries' paths. A tie is refused.
- Only packages that import the library, directly or through others, vote. Its sibling packages can.
- Files are chosen as the go command would choose them on this machine, with cgo on, and tests
  (`_test.go` files) aren't read. A subfolder that can't be read, or a file with a syntax error, is left
  out with a warning. A package's warning shows only its first error.
- A package's import path comes from the nearest go.mod, or else is its folder, less any `@version`.
  Where a folder's name gives the path, `!` and a small letter stand for the capital.
- Of two folders with one import path, the one whose files are listed first by name is used. A vendored
  copy is used only if there's no other.
- All that's below `vendor` is vendored, except a folder with a go.mod, which is a project of its own. But
  that's vendored too if, for any `vendor` above it, the go.mod names exactly its path below that folder,
  or that folder holds a modules.txt.

### Uses and their names
- A use is a call by name of a function, a method, or one of the library's exported package-level
  variables. Passing one as a value isn't a use, and nor is assigning to it or calling an element of it.
- A type from an `internal` package is the library's if the library has an exported alias for it. An alias
  of any other package's type, like `os.FileInfo`, stays with that package.
- A re-exported type goes by its first alias in the alphabet, even if the caller wrote another. Capitals
  come before small letters. A generic alias comes before an alias of one instance, and an alias of `*T`
  is used only if T has none. An embedded field keeps the name that it was written with.
- A method of a private type is listed under the library's type that it's called through. So is one
  that a re-exported type gets by embedding a type of its own package that has no alias.

### Steps and styles
- The steps are the library's calls, literals and field assignments, standard calls that make an object
  for the call or are deferred after it, and what's done with the results. Each counts once, but a
  partner is a step after the call even if another object's call made it one before.
- Sequences are taken from the most popular down. Each joins the nearest similar one that already leads
  a style, or else leads its own. Two are similar if at most one step in four differs.
- Functions are listed by how many packages call them, and styles by their votes. Ties go to fewer
  steps and then to the alphabet, and never to the number of calls.
- Other has no steps and no example, and comes last even if it has the most votes. A package votes for it
  if it uses any folded style, even if it also votes for one that's shown.
- The N of `--styles` is decimal, may start with `+` or zeros, and has no upper limit.

### Errors
- Only the call's own error is followed. Another call in the example brings just its first check, and
  there's no comment if that one is left empty.
- An error is followed until it's compared with nil, or overwritten. Only what can run after the call
  handles it, and a comparison or an overwrite ends it only for what can run after that. An overwrite
  that's inside a check and calls nothing, as in `if err == io.EOF { err = nil }`, ends it only for the
  rest of its block.
- An error's first reader gives a step, and so does each later statement or `case` that checks or returns
  it. All of those are shown. A `return` inside a check gives no step, nor does one in another case of a
  switch that checks it. An error that's dropped, or overwritten unread, has no step, even if another
  call's error in the same statement is checked.
- The step is `loop` in the header of a `for`. Otherwise it's `check error` in a condition or in the header
  of an `if` or a `switch`, and elsewhere `return error` or `pass error on`. That holds even if the
  statement goes on to overwrite the error, or is the call's own. So `err := wrap(db.Close())` and
  `errs[i] = db.Close()` pass it on, whatever comes next.
- A missing package's result is taken for a condition if it's used as one. So `use(errs.Failed(err))`
  checks the error if `use` takes a bool, and passes it on if it takes an `any`.
- A check after the call is shown with the nearest statement that can have set its error, and the nearest
  that must have. If one of those can't be shown, the check is left out, with all that's in it. They give
  no steps. Of a run like `if err == nil { err = f() }`, only the first and the last are shown. A
  deferred check needs none, since it's of whichever error is set last. A check above the call, or in its
  statement, needs them only if the example sets its variable higher up.
- An example says that its handling isn't all shown if a statement that gives the error a step can't be,
  or one inside its check that reads it. It also says so if the check is left empty or without its exit,
  because a statement there can't be shown, as `continue outer` can't. The branch for a nil error doesn't
  count.

### Early exits
- An early exit is a block that ends with a `return`, a `panic` or a jump, and doesn't hold the call. A
  call such as log.Fatal or os.Exit ends a block as `panic` does.
- If a result's method is first called in an early exit, and later outside it, the later call is shown and
  gives the step: the first in a block around the call, or else the first of all. An exit above it that's
  shown for another reason keeps its own call. That goes for a result of any type, and for its fields, as
  in `r.Body.Close()`.

### Partners
- A method's partners are those that follow it in more than a third of the packages that call it, and
  three at most. `--function` doesn't change them.
- A call follows another if it's of another of the library's methods, on the same object, in a later
  statement of the same function, and can run after it. A statement's header is one statement, with those
  of its `else if`s. A call in a function literal is followed only there, nothing follows a deferred call,
  and a `goto` skips nothing.
- Where two methods take turns on an object, only their first order in the function counts, so Lock
  doesn't follow Unlock.
- An object is a variable, or a chain of fields from one, so `a.mu` and `b.mu` differ. A method's object is
  the embedded field that has it, so `s.Lock()` and `s.Mutex.Unlock()` share one. A method of a private
  type is on the library's value that it's listed under.
- Assigning to `a` or `a.mu` makes `a.mu` a new object, if that can run between the two calls. `*a = v` and
  `a += v` count.
- An example shows each partner once, and as a step. If the first choice of its call can't be shown, the
  next is taken. Its statement's other calls aren't steps. An argument whose type can't be written is
  defined, or else that call can't be shown.
- A partner's other calls on the object are left out, and so is a call that only looks as if it's on the
  object, because an assignment between them isn't shown. One stays if it's in an error check, or in a
  statement that the example can't do without.
- A partner's own example shows the loop that it follows or is inside, so `Err` comes after
  `for it.Next()`. A loop outside the call's function literal brings the literal with it.

### Examples
- A style's example is the one nearest its leading sequence, then one that shows all of its error's
  handling, then the one that guesses fewest types, then the one that names fewest of the caller's types
  and of other packages, and then the shortest.
- A call has no example if that would need a type that its caller can't write or import, or both a
  builtin and a type of the caller's that has the same name. It still votes. If its style has no other
  example, the report says so, and gives a call's file and line.
- The caller's functions and fields become placeholders, and its constants are declared by their values.
  A fraction is rounded to the digits of a float64.
- A type that can't be known is guessed from the parameter that the value is passed to, or from a value
  that's later assigned to it.
- Only statements, cases and a literal's elements are left out. A long list of arguments isn't cut, and
  nor is a chain of methods or of `else if`.
- Comments are dropped. At the top level, `// ...` is only put above a statement that calls one of the
  library's methods, if the one just before it in its source block is left out, and never above the first.
  Only a call in a statement's header counts, so there's none above `if done { mu.Unlock() }`.
- `_ = x` or a last `return` is added where Go needs one. A name that would clash gets a number.
- An origin has the file's real name, and the line of the call's opening parenthesis, whatever a `//line`
  comment says.
