test "flowed lines are joined, but not across quote depths or a signature's mark" {
  expect from_flowed("> a lo \n> ng  \n> line \nYes.\n-- \nAnn")
    == "> a long line\nYes.\n-- \nAnn\n"
}

test "HTML keeps its words, paragraphs and quotations" {
  source = """
    <style>p \{ color: red }</style><div>Fish &amp;
    <b>chips</b><br>today?</div><blockquote><p>Lunch?</p><blockquote>Old</blockquote></blockquote>
    <ul><li>One<li>Two</ul><pre>a
      b</pre><table><tr><td>1<td>2</table>
    """
  expect from_html(source).trim_end()
    == "Fish & chips\ntoday?\n\n> Lunch?\n\n>> Old\n\n- One\n- Two\n\na\n  b\n\n1 2"
}

test "words in different blocks aren't run together" {
  expect from_html("<section>We can</section><section>not wait.</section>").trim_end()
    == "We can\nnot wait."
}

// The ways in which mail programs write a line that's empty.
table Empty | html: Str {
  broken    | "<br>"
  unbroken  | "&nbsp;"
  padded    | "\n <span>&nbsp;</span>\n"
}

test "lines in HTML are read as they're shown, empty or not" (lines: List<Empty?>) {
  html = lines.map(line => "<div>{line?.html else "word"}</div>\n").join("")
  expect from_html("{html}end").lines().map(line => line.contains("word") or line == "end")
    == lines.map(line => line is none) + [true]
}

test "every element that a browser shows as a block separates words" {
  tag = each(
    "address",
    "article",
    "aside",
    "blockquote",
    "caption",
    "center",
    "dd",
    "details",
    "div",
    "dl",
    "dt",
    "fieldset",
    "figcaption",
    "figure",
    "footer",
    "form",
    "h1",
    "h6",
    "header",
    "legend",
    "main",
    "nav",
    "ol",
    "p",
    "pre",
    "section",
    "summary",
    "table",
    "td",
    "th",
    "tr",
    "ul",
  )
  expect from_html("a<{tag}>b</{tag}>c").replace(">", "").words().list() == ["a", "b", "c"]
}

test "any text can be converted" (text: Text) {
  _ = from_html(text)
  _ = from_flowed(text)
}

test "words that are struck out say so" {
  source = "<p>The launch is on <s>Monday</s> Friday. We will <del>not</del> need downtime.</p>"
  expect from_html(source).trim_end()
    == "The launch is on [struck: Monday] Friday. We will [struck: not] need downtime."
}

test "on each of their lines, once, and without the spaces around them" {
  expect from_html("a<STRIKE> b <s>c</s>&nbsp;</STRIKE>d<s> </s></del>e")
    == "a [struck: b c]\u{a0}d e\n"
  expect from_html("<del>a<blockquote>b<br>c</blockquote></del>d")
    == "[struck: a]\n\n> [struck: b]\n> [struck: c]\n\nd\n"
}

table Strike | tag: Str {
  s          | "s"
  strike     | "strike"
  del        | "del"
}

type Markup = word | open(Strike) | close | line | paragraph | bold

test "just the words that a browser strikes out are in brackets" (steps: List<Markup>) {
  var source = "", open = List<Strike>(), expected = List<Bool>()
  for step in steps {
    match step {
      :word => {
        source.add(" word ")
        expected.push(not open.is_empty())
      }
      :open(kind) => {
        source.add("<{kind.tag}>")
        open.push(kind)
      }
      :close => if open.pop() is some(kind) { source.add("</{kind.tag}>") }
      :line => source.add("<br>")
      :paragraph => source.add("<p></p>")
      :bold => source.add("<b></b>")
    }
  }

  var found = List<Bool>()
  for line in from_html(source).lines() {
    var is_struck = false
    for word in line.words() {
      if word == "[struck:" { is_struck = true } else { found.push(is_struck) }
      if word == "word]" { is_struck = false }
    }

    expect not is_struck
  }

  expect found == expected
}
