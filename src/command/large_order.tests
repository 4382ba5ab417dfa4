// An order that's large enough to be packed in batches.
import server/scenarios
import ../main { with_tool }
import ./helpers { listed, run_job }

with scenarios

const armchair: Str = embed "../../examples/motif-armchair.job"

// The armchair's panels, seams and motif lines, with a prefix on each panel's name.
fn armchair_lines(prefix: Str) -> Text {
  lines = armchair.lines().filter_map(line => match line.words().list() {
    ["panel" | "motif", name, ..] => some(line.replace(name, "{prefix}{name}"))
    ["seam", first, second] => some("seam {prefix}{first} {prefix}{second}")
    else => none
  })

  lines.join("\n")
}

// This pins down every cut, so a change that's meant to alter the search has to bring it up to
// date.
test "six armchairs with motifs and a gap always get the same list" {
  set_time_limit(120s)
  fabric = armchair.lines().first_where(line => line.starts_with("fabric")) else panic("it has one")
  chairs = List.filled_by(6, chair => armchair_lines("c{chair}-"))
  rows = """
    panel              across   along  width  length  top faces
    c0-outside-right       37       0     68      50  up
    c3-cushion-back     105.5       0     14      61  left
    c1-cushion-back       120       0     14      61  left
    c2-arm-left           6.5     2.5     17      47  up
    c2-cushion-back         0      50     14      61  left
    c0-cushion-back      14.5      50     14      61  left
    c2-border            35.5      53     66      24  up
    c3-arm-right        113.5    66.5     17      47  up
    c3-outside-back      33.5      78     70      84  up
    c0-arm-right            1   114.5     17      47  up
    c3-arm-left           119   114.5     17      47  up
    c3-inside-left          0   162.5     64      58  up
    c2-cushion-left        72   170.5     59      14  up
    c3-cushion-right     73.5   186.5     59      14  up
    c3-cushion-left        72   202.5     59      14  up
    c2-outside-back        11     222     70      84  up
    c2-arm-right        113.5   226.5     17      47  up
    c1-arm-right           91   242.5     17      47  up
    c2-inside-left          0   306.5     64      58  up
    c3-inside-right      64.5   306.5     64      58  up
    c0-inside-back       35.5     366     66      78  up
    c1-arm-left           119   370.5     17      47  up
    c0-arm-left           6.5   386.5     17      47  up
    c0-inside-left          0   444.5     64      58  up
    c0-inside-right      64.5   444.5     64      58  up
    c2-inside-right         0     503     64      58  up
    c2-cushion-right     73.5   506.5     59      14  up
    c1-inside-right      64.5     521     64      58  up
    c1-inside-left          0   561.5     64      58  up
    c1-cushion-left        72   586.5     59      14  up
    c1-cushion-right     73.5   602.5     59      14  up
    c0-outside-left       9.5     624     68      50  up
    c3-border              13     677     66      24  up
    c1-outside-left        32     704     68      50  up
    c1-cushion-top         38   754.5     61      59  up
    c3-outside-left       9.5     816     68      50  up
    c1-border              13     869     66      24  up
    c3-outside-right       37     896     68      50  up
    c3-cushion-top         38   946.5     61      59  up
    c2-inside-back       35.5    1006     66      78  up
    c0-outside-back        11    1086     70      84  up
    c0-cushion-top         38  1170.5     61      59  up
    c1-inside-back       35.5    1230     66      78  up
    c1-outside-back        11    1310     70      84  up
    c0-cushion-front     15.5  1402.5     61      14  up
    c2-cushion-front       38  1418.5     61      14  up
    c1-cushion-front     15.5  1434.5     61      14  up
    c0-cushion-right        6  1450.5     59      14  up
    c0-cushion-left        72  1450.5     59      14  up
    c3-cushion-front     15.5  1466.5     61      14  up
    c2-outside-left       9.5    1488     68      50  up
    c3-cushion-bottom    15.5  1541.5     61      59  up
    c2-cushion-bottom    15.5  1605.5     61      59  up
    c2-cushion-top       15.5  1666.5     61      59  up
    c3-inside-back         13    1726     66      78  up
    c2-outside-right     14.5    1808     68      50  up
    c1-cushion-bottom    15.5  1861.5     61      59  up
    c0-border              13    1925     66      24  up
    c1-outside-right       37    1952     68      50  up
    c0-cushion-bottom      38  2005.5     61      59  up
    c4-outside-left        32    2080     68      50  up
    c5-arm-left           6.5  2082.5     17      47  up
    c4-arm-right        113.5  2082.5     17      47  up
    c4-inside-right         0  2130.5     64      58  up
    c5-inside-left       64.5  2130.5     64      58  up
    c4-cushion-back         0    2189     14      61  left
    c5-cushion-back      14.5    2189     14      61  left
    c4-outside-back      33.5    2190     70      84  up
    c4-arm-left           119  2194.5     17      47  up
    c5-arm-right        113.5  2242.5     17      47  up
    c5-border              13    2277     66      24  up
    c5-inside-back         13    2302     66      78  up
    c5-inside-right         0  2380.5     64      58  up
    c4-inside-left       64.5  2380.5     64      58  up
    c4-cushion-right        6  2442.5     59      14  up
    c5-cushion-left        72  2442.5     59      14  up
    c5-cushion-front     15.5  2458.5     61      14  up
    c5-cushion-right        6  2474.5     59      14  up
    c4-cushion-left        72  2474.5     59      14  up
    c4-cushion-front     15.5  2490.5     61      14  up
    c4-inside-back       35.5    2510     66      78  up
    c5-outside-right       37    2592     68      50  up
    c5-cushion-top         38  2642.5     61      59  up
    c5-outside-back      33.5    2702     70      84  up
    c4-cushion-top       15.5  2786.5     61      59  up
    c5-outside-left        32    2848     68      50  up
    c4-border            35.5    2901     66      24  up
    c4-outside-right     14.5    2928     68      50  up
    c4-cushion-bottom    15.5  2981.5     61      59  up
    c5-cushion-bottom    15.5  3045.5     61      59  up
    """
  with_tool(() => {
    expect run_job(["{fabric} gap=0.5", chairs.join("\n")], options: "--effort 1")
      == listed("Length 3104.5, width 137, 55.0% used", rows, center: "68.5 across and 8 along")
  })
}
