// Spells out a document's events, with any attribute called id.
fn events_of(source: Str) -> Text {
  var reader = Reader.new(source), events = ""
  while reader.next() is some(event) {
    match event {
      :open => events.add("({reader.local_name}={reader.attributes.get("id") else ""}:")
      :close => events.add(")")
      :text => events.add(reader.text)
    }
  }

  events
}

test "a well-formed document gives its elements and text" {
  (source, events) = each(
    ("<a/>", "(a=:)"),
    ("\u{feff}<?xml version='1.0' encoding=\"utf-8\" standalone='no' ?>\r\n<a ></a\n>\n", "(a=:)"),
    ("<!----><?xml-stylesheet x?><a><b/> <é-1.b/></a><!-- - --><?p?>", "(a=:(b=:) (é-1.b=:))"),
    ("<a>1<!--<b>-->2<![CDATA[<&]]]><?p <?>3>]]</a>", "(a=:12<&]3>]])"),
    ("<a>&amp;lt;&lt;&gt;&quot;&apos;&#065;&#x1F3aC;</a>", "(a=:&lt;<>\"'A🎬)"),
    ("<c:a c:id='x' id = '\">&amp;'><b/></c:a>", "(a=\">&:(b=:))"),
    ("<a id='1\t2\r\n3&#10;'/>", "(a=1 2 3\n:)"),
  )

  expect events_of(source) == events
}

test "a document that isn't well-formed, or has a DOCTYPE, is refused" {
  source = each(
    "",
    " ",
    "x",
    "<!-- x -->",
    "<a>",
    "</a>",
    "<a></b>",
    "<c:a></a>",
    "<a><b></a></b>",
    "<a/></a>",
    "<a/><a/>",
    "<a/>x",
    "&#32;<a/>",
    "<a/>\u{0}",
    "<![CDATA[]]><a/>",
    "\u{feff}\u{feff}<a/>",
    "< a/>",
    "<1/>",
    "<a/ >",
    "<a></ a>",
    "<a></a b='1'>",
    "<a><</a>",
    "<a>]]></a>",
    "<a b/>",
    "<a b=1/>",
    "<a b='1\"/>",
    "<a b='<'/>",
    "<a b='&'/>",
    "<a b='1'c='2'/>",
    "<a b='1' b='1'/>",
    "<a>&</a>",
    "<a>&amp</a>",
    "<a>&nbsp;</a>",
    "<a>&#;</a>",
    "<a>&#X41;</a>",
    "<a>&#+65;</a>",
    "<a>&#0;</a>",
    "<a>&#xd800;</a>",
    "<a>&#xfffe;</a>",
    "<a>&#x110000;</a>",
    "<a>&#x100000041;</a>",
    "<a>\u{c}</a>",
    "<a b='\u{ffff}'/>",
    "<a><!--\u{1}--></a>",
    "<a><![CDATA[\u{1}]]></a>",
    "<a><!-- -- --></a>",
    "<a><!-- ---></a>",
    "<a/><!-- x",
    "<a/><?p",
    "<a><??></a>",
    "<?p'?><a/>",
    "<!DOCTYPE a><a/>",
    "<a><!DOCTYPE a></a>",
    "<a><!ENTITY b 'c'></a>",
    " <?xml version='1.0'?><a/>",
    "<a><?xml version='1.0'?></a>",
    "<?XML version='1.0'?><a/>",
    "<?xml?><a/>",
    "<?xml version='2'?><a/>",
    "<?xml encoding='UTF-8' version='1.0'?><a/>",
    "<?xml version='1.0' encoding=''?><a/>",
    "<?xml version='1.0' standalone='maybe'?><a/>",
  )

  expect events_of(source) fails scan.ParseError { .. }
}
