# Notes

## Open questions about the spec
- **Is `_ = f()` a lost error?** The spec names three ways to deal with an error: test it, return it
  or pass it on. Assigning it to `_` is none of them, so it's reported, and so is `defer f.Close()`.
- **What is "every path"?** It's every path through the function's graph. Only constant conditions
  are worked out, so two `if ok` in a row count as four paths, though only two can run.

## Rules that must always hold
1. An error that's examined on every path is never reported.
2. Variables with the same spelling in different scopes are never confused.
3. Each finding gives a connected path from the call to the place where its error is lost.
4. Every place where a path loses an error is reported.
5. Code that couldn't be read or type-checked is never called clean.
