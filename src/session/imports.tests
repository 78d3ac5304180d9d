import grade/cdl { gray, neutral }

const sop = "<SOPNode><Slope>1 2 3</Slope><Offset>4 5 6</Offset><Power>7 8 9</Power></SOPNode>"
const sat = "<SatNode><Saturation>10</Saturation></SatNode>"
const counting: [F64; 10] = [1, 2, 3, 4, 5, 6, 7, 8, 9, 10]

fn clip(inside: Str) -> Text { "<ColorCorrection id='a'>{inside}</ColorCorrection>" }

fn reel(inside: Str) -> Text {
  "<ColorCorrectionCollection>{inside}</ColorCorrectionCollection>"
}

fn decisions(inside: [Str]) -> Text {
  wrapped = inside.map(one => "<ColorDecision>{one}</ColorDecision>")
  "<ColorDecisionList>{wrapped.join("")}</ColorDecisionList>"
}

fn names_in(file: Str) -> List<Text> { corrections(file, none).map(correction => correction.name) }

fn grade_in(file: Str) -> Cdl {
  [only] = corrections(file, none) else panic("the file doesn't have one correction")
  only.grade
}

fn refusal_of(file: [u8], stand_in: Text? = none) -> BadFile {
  _ = corrections(file, stand_in) catch e { return e }
  panic("the file was accepted")
}

test "each kind of root gives its corrections in order" {
  (a, b) = (clip("{sop}{sat}"), "<ColorCorrection id='&lt;b&#xe9;'/>")
  expect grade_in(each(a, reel(a), decisions([a]))).values() == counting
  expect names_in(reel("{b}{a}")) == ["<bé", "a"]
  expect names_in(decisions([b, "", a])) == ["<bé", "a"]
  expect names_in(decisions(["{a}{b}"])) == ["a", "<bé"]
  expect names_in(reel("")).is_empty() and names_in(decisions([])).is_empty()
}

test "a missing node is neutral, and the order and SATNode's spelling don't matter" {
  expect grade_in(clip("")).bits() == neutral.bits()
  expect grade_in(clip(sat)).bits() == Cdl { ..neutral, saturation: 10 }.bits()
  expect grade_in(clip(sop)).values() == [1.0, 2.0, 3.0, 4.0, 5.0, 6.0, 7.0, 8.0, 9.0, 1.0]
  backward = "<SOPNode><Power>7 8 9</Power><Offset>4 5 6</Offset><Slope>1 2 3</Slope></SOPNode>"
  expect grade_in(clip("{sat.replace("SatNode", "SATNode")}{backward}")).values() == counting
}

test "numbers are separated by any white space, and keep their bits" {
  gap = each(" ", "\t", "\r\n   ", "&#10;", "\u{a0}", " <!-- 5 --> ", "<![CDATA[ ]]>")
  file = clip(sop.replace("4 5 6", "{gap}-0.0{gap}-0{gap}-0e3{gap}").replace("1 2 3", "+1. .2E1 3"))
  expect grade_in(file).bits() == Cdl { ..grade_in(clip(sop)), offset: gray(-0.0) }.bits()
}

test "comments, namespaces, attributes and descriptions are ignored" {
  file = """
    \u{feff}<?xml version="1.0" encoding="UTF-8"?>
    <!-- <ColorCorrection id="x"/> -->
    <c:ColorDecisionList xmlns:c="urn:ASC:CDL:v1.2" xmlns="other" id="list">
      <InputDescription>LogC</InputDescription><ViewingDescription/>
      <ColorDecision>
        <MediaRef ref="A001.mov"/>
        <c:ColorCorrection name="y" c:id="z" undeclared:note="x" id="a">
          <Description>not <b>2 2 2</b> <Description/>this</Description>
          {sop.replace("<Slope>1", "<Description>5</Description><Slope unit='x'>1<MediaRef/>")}
          <?tool hint?>{sat}
        </c:ColorCorrection>
      </ColorDecision>
    </c:ColorDecisionList>
    <!-- end -->
    """
  expect names_in(file) == ["a"] and grade_in(file).values() == counting
}

const wrappers: List<(Text, Text)> = [
  ("<Description>", "</Description>"),
  ("<InputDescription><p>", "</p></InputDescription>"),
  ("<c:ViewingDescription><Description/>", "</c:ViewingDescription>"),
  ("<MediaRef><Description><b><i>", "</i></b></Description></MediaRef>"),
]

test "wherever an ignored element starts and ends, a file keeps all its grades or is refused" {
  (start, end) = each(wrappers)
  clips = [clip("{sop}{sat}"), clip(sat.replace("SatNode", "SATNode")), clip("")]
  file = each(clips[0], reel(clips.join("")), decisions(clips))
  gaps = List
    .filled_by(file.size + 1, at => at)
    .filter(at => file[..at].ends_with(">") or file[at..].starts_with("<"))

  var accepted = 0
  for from in gaps {
    for to in gaps.filter(at => at >= from) {
      wrapped = "{file[..from]}{start}{file[from..to]}{end}{file[to..]}"
      found = corrections(wrapped, none) catch _ { continue }
      expect found == corrections(file, none)
      accepted += 1
    }
  }

  // An element that hides nothing is accepted anywhere inside the root.
  expect accepted == gaps.size - 2
}

test "any part of a grade is refused in an ignored element, even by itself" {
  (start, end) = each(wrappers)
  name = each(
    "ColorCorrection",
    "ColorCorrectionRef",
    "SOPNode",
    "SatNode",
    "SATNode",
    "Slope",
    "Offset",
    "Power",
    "Saturation",
  )

  hidden = "{start}<{each("", "c:")}{name}/>{end}"
  for inside in [hidden, sop.replace("1 2 3", "1 2 3{hidden}")] {
    refusal = refusal_of(clip(inside))
    expect refusal.problem.starts_with("{name} can't be in ") and refusal.shot == "a"
  }

  expect refusal_of(reel("{clip("")}{hidden}")).shot is none
  expect names_in(clip("{start}<{name}s/>{name}<!-- <{name}/> -->{end}")) == ["a"]
}

test "a bad correction is refused, with its shot and line" {
  (inside, problem): (Text, Text) = each(
    ("{sop}{sat}{sop}", "SOPNode is given twice"),
    ("{sat}{sat.replace("SatNode", "SATNode")}", "SatNode is given twice"),
    (sop.replace("Power", "Slope"), "Slope is given twice"),
    (
      sat.replace("</SatNode>", "<Saturation>10</Saturation></SatNode>"),
      "Saturation is given twice",
    ),
    (sop.replace("Slope", "Description"), "SOPNode has no Slope"),
    (sop.replace("Offset", "Description"), "SOPNode has no Offset"),
    (sop.replace("Power", "Description"), "SOPNode has no Power"),
    ("<SatNode/>", "SatNode has no Saturation"),
    (sat.replace("10", "1 1 1"), "Saturation has to be 1 number"),
    (sat.replace("10", ""), "Saturation has to be 1 number"),
    (sat.replace("10", "<b>1</b>"), "b can't be in Saturation"),
    (sop.replace("Power", "Saturation"), "Saturation can't be in SOPNode"),
    (sat.replace("Saturation", "Slope"), "Slope can't be in SatNode"),
    (sop.replace("SOPNode", "SopNode"), "SopNode can't be in ColorCorrection"),
    ("<Slope>1 1 1</Slope>", "Slope can't be in ColorCorrection"),
    (clip(""), "ColorCorrection can't be in ColorCorrection"),
    ("1.2 1 1", "text can't be in ColorCorrection"),
    ("<Description>&nbsp;</Description>", "a reference to an unknown character or entity"),
  )

  file = reel("<ColorCorrection id='b'/>\n{clip(inside)}\n")
  expect refusal_of(file) == BadFile { problem, line: 2, shot: "a" }
}

test "a color is exactly three numbers" {
  numbers =
    each("", "2", "1 2", "1 2 3 4", "1,2,3", "1 2 x", "1 2 3 x", "1 nan 3", "inf 2 3", "1 2 1e999")
  expect refusal_of(clip(sop.replace("1 2 3", numbers))).problem == "Slope has to be 3 numbers"
}

test "a problem outside any correction names no shot" {
  a = clip("")
  (file, problem): (Text, Text) = each(
    ("{sop}", "SOPNode can't be the root"),
    ("<Description/>", "Description can't be the root"),
    ("<ColorDecision>{a}</ColorDecision>", "ColorDecision can't be the root"),
    ("<ColorDecisionList>{a}</ColorDecisionList>", "ColorCorrection can't be in ColorDecisionList"),
    (reel("{a}<ColorDecision/>"), "ColorDecision can't be in ColorCorrectionCollection"),
    (
      decisions([a, "<ColorCorrectionRef ref='a'/>"]),
      "ColorCorrectionRef can't be in ColorDecision",
    ),
    (reel("{a}<ColorCorrection/>"), "a correction has no id"),
    ("<ColorCorrection id=''/>", "a correction has no id"),
    ("<!DOCTYPE ColorCorrection>{a}", "a DOCTYPE where none is allowed"),
    ("{a}{a}", "more than one root element, or text outside the root element"),
    ("\n<?xml version='1.0'?>{a}", "an XML declaration that isn't at the very start"),
  )

  refusal = refusal_of(file)
  expect refusal.problem == problem and refusal.shot is none
}

test "a file that isn't UTF-8 is refused" {
  expect refusal_of(concat([clip(""), "<!-- ", [0xe9], " -->"])).problem == "it isn't UTF-8"
}

test "a file that's cut at any byte is refused" {
  body = clip("<Description>é</Description>{sop}<!-- x -->{sat}")
  file = "<?xml version='1.0'?>\n{each(body, reel(body), decisions([body]))}"
  for size in 0..file.size { expect corrections(file.bytes[..size], none) fails }
}

test "a stand-in takes the place of the only correction's id" {
  file = each(clip(""), reel("<ColorCorrection/>"), decisions(["<ColorCorrection id=''/>"]))
  expect corrections(file, "z").map(correction => correction.name) == ["z"]
  expect refusal_of(clip("<SatNode/>"), "z").shot == "z"
  expect refusal_of(reel(""), "z").problem == "--as z needs one correction, and it has 0"
  expect refusal_of(reel("{clip("")}<ColorCorrection/>"), "z").problem
    == "--as z needs one correction, and it has 2"
}

test "no damage to a file makes the reader panic" (at: u8, size: u8, inserted: Text) {
  file = decisions([clip("<Description>x</Description>{sop}{sat}")]).into_bytes()
  damaged = concat([file[..Int(at)], inserted, file[min(Int(at) + Int(size), file.size)..]])
  _ = corrections(damaged, none) catch _ { return }
}
