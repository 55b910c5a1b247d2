// Reads the parameters that a link carries from a request for its trail. Apps pass on whatever the
// link has, which needn't be names, or even text, so an `http.Query` can't read them.
import error
import ./names { Name }
import ./quotas { max_carried }

// Returns each `has` in the target's query that's a name, once.
pub fn parameters(target: Str) -> List<Text> {
  (_, query) = target.cut('?')
  var found = List<Text>(), count = 0
  for pair in (query else "").split('&') {
    (key, value) = pair.cut('=')
    if key.percent_decode() != "has" { continue }

    count += 1
    if count > max_carried { fail refusal("it was sent over {max_carried} times") }

    bytes = (value else "").bytes.percent_decode(plus_is_space: true)
      else fail refusal("it has a malformed percent escape")
    if bytes.utf8() is some(text) and Name.of(text) is some(name) { found.push_unique(name) }
  }

  found
}

fn refusal(why: error.Sentence) -> error.Error { error.with_field(error.bad_request(why), "has") }

expect parameters(each("/trail", "/trail?", "/trail?has&has=&has=B&has=%FC&hash=a&x=%")) == []
expect parameters("/trail?has=b&screen=c&h%61s=a%5f1&has=b&has=d=e&has=f?has=g") == ["b", "a_1"]
expect parameters("/trail?has=%FC%") fails error.Error { status: 400, .. }
