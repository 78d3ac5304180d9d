<ColorCorrectionCollection>
  <ColorCorrection id="z">
    <SOPNode><Slope>1.1 1e300 0.3</Slope><Offset>-0 5e-324 -0.1</Offset><Power>0.25 3 1.3</Power></SOPNode>
    <SatNode><Saturation>0.7</Saturation></SatNode>
  </ColorCorrection>
  <ColorCorrection id="café"/>
  <ColorCorrection id="e"/>
</ColorCorrectionCollection>
