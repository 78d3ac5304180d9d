// Follows one show through several runs, each of which starts from what the log has kept.
import server/scenarios { CommandResult }
import ./helpers { expect_refusal, output, run_session }
import ./main

test "a show is graded, compared, extended and crashed over several runs" with scenarios {
  scenarios.run(main.main, autostart: false, () => {
    expect output("init --power 0.5,2 --saturation 0,2") == ""
    grade_a_shot()
    compare_its_versions()
    meet_the_bounds()
    add_late_shots()
    simulate_crashes()
    expect_refusal("init", "the show already exists")
  })
}

fn grade_a_shot() {
  expect run_session("""
    add sh010
    add sh020
    add sh030
    set sh010 --slope 1.1,1,0.9 --offset -0
    adjust sh010 --slope 0.1,0,0 --saturation -0.25
    ripple sh010 sh020 --power 0.25
    revert sh010 2
    history sh010
    show sh010 3

    """)
    == CommandResult {
      exit_code: 0,
      stdout: """
        sh010 v1 slope 1,1,1 offset 0,0,0 power 1,1,1 saturation 1
        sh020 v1 slope 1,1,1 offset 0,0,0 power 1,1,1 saturation 1
        sh030 v1 slope 1,1,1 offset 0,0,0 power 1,1,1 saturation 1
        sh010 v2 slope 1.1,1,0.9 offset -0,-0,-0 power 1,1,1 saturation 1
        sh010 v3 slope 1.2000000000000002,1,0.9 offset -0,-0,-0 power 1,1,1 saturation 0.75
        ripple 1 touched 2 shots
        sh010 v5 slope 1.1,1,0.9 offset -0,-0,-0 power 1,1,1 saturation 1
        v1 slope 1,1,1 offset 0,0,0 power 1,1,1 saturation 1 (added)
        v2 slope 1.1,1,0.9 offset -0,-0,-0 power 1,1,1 saturation 1 (set)
        v3 slope 1.2000000000000002,1,0.9 offset -0,-0,-0 power 1,1,1 saturation 0.75 (adjusted)
        v4 slope 1.2000000000000002,1,0.9 offset -0,-0,-0 power 1.25,1.25,1.25 saturation 0.75 (ripple 1)
        v5 slope 1.1,1,0.9 offset -0,-0,-0 power 1,1,1 saturation 1 (reverted to v2)
        sh010 v3 slope 1.2000000000000002,1,0.9 offset -0,-0,-0 power 1,1,1 saturation 0.75

        """,
    }
}

fn compare_its_versions() {
  expect output("compare sh010 4 5") == """
    sh010         v4                  v5
    slope red     1.2000000000000002  1.1  *
    slope green   1                   1
    slope blue    0.9                 0.9
    offset red    -0                  -0
    offset green  -0                  -0
    offset blue   -0                  -0
    power red     1.25                1    *
    power green   1.25                1    *
    power blue    1.25                1    *
    saturation    0.75                1    *

    """
  expect output("show sh010 3 --bits")
    == "sh010 v3 slope 3ff3333333333334,3ff0000000000000,3feccccccccccccd"
      + " offset 8000000000000000,8000000000000000,8000000000000000"
      + " power 3ff0000000000000,3ff0000000000000,3ff0000000000000 saturation 3fe8000000000000\n"
}

fn meet_the_bounds() {
  expect run_session("""
    set sh030 --power 2 --saturation 0
    ripple sh010 sh030 --power 0,0.25,0
    adjust sh030 --saturation -0.01
    revert sh020 3
    touched 2
    list

    """)
    == CommandResult {
      exit_code: 1,
      stdout: """
        sh030 v2 slope 1,1,1 offset 0,0,0 power 2,2,2 saturation 0
        sh010 v5 slope 1.1,1,0.9 offset -0,-0,-0 power 1,1,1 saturation 1
        sh020 v2 slope 1,1,1 offset 0,0,0 power 1.25,1.25,1.25 saturation 1
        sh030 v2 slope 1,1,1 offset 0,0,0 power 2,2,2 saturation 0

        """,
      stderr: """
        grades: line 2: sh030 would have a power outside 0.5 to 2, so nothing was changed
        grades: line 3: sh030 would have a saturation outside 0 to 2, so nothing was changed
        grades: line 4: sh020 has no version 3, and its latest is 2
        grades: line 5: there's no ripple 2

        """,
    }
}

fn add_late_shots() {
  expect run_session("""
    add sh015 --after sh010
    add sh005 --before sh010
    touched 1
    history sh015

    """)
    == CommandResult {
      exit_code: 0,
      stdout: """
        sh015 v1 slope 1,1,1 offset 0,0,0 power 1,1,1 saturation 1
        sh005 v1 slope 1,1,1 offset 0,0,0 power 1,1,1 saturation 1
        ripple 1 added slope 0,0,0 offset 0,0,0 power 0.25,0.25,0.25 saturation 0
        sh010 v3 -> v4
        sh020 v1 -> v2
        v1 slope 1,1,1 offset 0,0,0 power 1,1,1 saturation 1 (added)

        """,
    }
}

fn simulate_crashes() {
  before = "4b0466e3d702887044ebc2062da7771641c932105c816f858228a111aedd7bdc"
  after = "a4a8444ed15c3c1c6d2148053d238cfc51e1abf0bcfeafb78427ab242c802efd"
  expect run_session("""
    crash
    crash revert sh020 1
    crash list
    digest

    """)
    == CommandResult {
      exit_code: 1,
      stdout: """
        crash: replayed to the current grades, bit for bit ({before})
        crash halfway through the write: replayed to the current grades, bit for bit ({before})
        crash after the write: replayed to the changed grades, bit for bit ({after})
        {before}

        """,
      stderr: "grades: line 3: only a change can follow crash\n",
    }
}
