// These tests run the real main on a simulated machine.
import server/scenarios { CommandResult, run_command }

fn with_tool(scene: fn()) {
  scenarios.run(main, autostart: false, files: [("types.asn", "Imsi ::= NumericString\n")], scene)
}

test "check is silent, or locates each error" with scenarios {
  with_tool(() => {
    expect run_command("check types.asn -", input: "Id ::= Imsi") == CommandResult {}
    expect run_command("check types.asn -", input: "Id ::= Imei")
      == CommandResult { exit_code: 1, stderr: "<stdin>:1:8: the type 'Imei' isn't defined\n" }
  })
}

test "a command line that can't be used ends with 2" with scenarios {
  with_tool(() => {
    expect run_command("check x")
      == CommandResult { exit_code: 2, stderr: "subcheck: \"x\": no such file or folder\n" }
    expect run_command("check").exit_code == 2
    expect run_command("--help").stdout.contains("usage")
  })
}
