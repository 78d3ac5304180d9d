// Writes shots' current grades as an ASC CDL file.
import grade/cdl { Cdl, Rgb }
import ledger/show { Shot, Version, latest }
import ./names { NewName }
import ./numbers
import ./xml_chars

// What a shot has that the format can't hold.
pub table Obstacle | description: Str {
  slope            | "a slope below 0"
  power            | "a power of 0 or less"
  saturation       | "a saturation below 0"
  forbidden_name   | "a name that XML forbids"
}

pub data Unexportable { shot: Text, obstacle: Obstacle }

// Returns one ColorCorrectionCollection, or fails for the first shot that can't be in it.
pub fn collection(shots: [Shot]) -> Text {
  claim succeeds == every shot in shots { fits(shot) }
  claim if fails Unexportable(e) {
    any at, shot in shots {
      shot.name == e.shot and not fits(shot) and every i in 0..at { fits(shots[i]) }
    }
  }

  for shot in shots {
    if obstacle(shot) is some(found) { fail Unexportable { shot: shot.name, obstacle: found } }
  }

  """
    <?xml version="1.0" encoding="UTF-8"?>
    <ColorCorrectionCollection xmlns="urn:ASC:CDL:v1.01">
    {shots.map(correction).join("")}</ColorCorrectionCollection>

    """
}

fn obstacle(shot: Shot) -> Obstacle? {
  Cdl { slope, power, saturation, .. } = shot.grade()
  if slope.red < 0 or slope.green < 0 or slope.blue < 0 { return :slope }
  if power.red <= 0 or power.green <= 0 or power.blue <= 0 { return :power }
  if saturation < 0 { return :saturation }
  if not xml_chars.can_hold(shot.name) { return :forbidden_name }
  none
}

fn correction(shot: Shot) -> Text {
  grade = shot.grade()
  """
      <ColorCorrection id="{escaped(shot.name)}">
        <Description>v{shot.versions.size}</Description>
        <SOPNode>
          <Slope>{color_text(grade.slope)}</Slope>
          <Offset>{color_text(grade.offset)}</Offset>
          <Power>{color_text(grade.power)}</Power>
        </SOPNode>
        <SatNode>
          <Saturation>{numbers.without_exponent(grade.saturation)}</Saturation>
        </SatNode>
      </ColorCorrection>

    """
}

fn escaped(name: Str) -> Text {
  name.replace("&", "&amp;").replace("<", "&lt;").replace(">", "&gt;").replace("\"", "&quot;")
}

fn color_text(color: Rgb) -> Text {
  [color.red, color.green, color.blue].map(numbers.without_exponent).join(" ")
}

// Shots can't be renamed or removed, so a new one's name must never stand in an export's way.
pub proof fn new_shot_is_exportable(name: NewName) {
  claim fits(Shot { name, versions: [Version { grade: cdl.neutral, origin: :added }] })
}

// What ASC CDL can hold. The ten values are three slopes, three offsets, three powers and
// saturation.
spec fn fits(shot: Shot) -> Bool {
  values = latest(shot).values()
  not (any i in [0, 1, 2, 9] { values[i] < 0 })
    and not (any i in [6, 7, 8] { values[i] <= 0 })
    and xml_chars.can_hold(shot.name)
}
