test "flowed lines are joined, but not across quote depths or a signature's mark" {
  expect from_flowed("> a lo \n> ng  \n> line \nYes.\n-- \nAnn")
    == "> a long line\nYes.\n-- \nAnn\n"
}

test "HTML keeps its words, paragraphs and quotations" {
  source = """
    <style>p \{ color: red }</style><div>Fish &amp;
    <b>chips</b><br>today?</div><blockquote><p>Lunch?</p><blockquote>Old</blockquote></blockquote>
    <ul><li>One<li>Two</ul><pre>a
      b</pre><table><tr><td>1<td>2</table>
    """
  expect from_html(source).trim_end()
    == "Fish & chips\ntoday?\n\n> Lunch?\n\n>> Old\n\n- One\n- Two\n\na\n  b\n\n1 2"
}

test "words in different blocks aren't run together" {
  expect from_html("<section>We can</section><section>not wait.</section>").trim_end()
    == "We can\nnot wait."
}

test "any text can be converted" (text: Text) {
  _ = from_html(text)
  _ = from_flowed(text)
}
