import ./booth { Booth }

test "a lamp is on one circuit at a time, and every lamp is on the supply" {
  var booth = Booth(["CIRCUIT left 1000", "CIRCUIT right 800", "SUPPLY 1500"])
  booth.run(["PATCH 512 left 300", "PATCH 1-3 left 500", "PATCH 2 right 650"])
  expect booth.send("RIG") == """
    LIST 7
    SUPPLY 1500
    CIRCUIT left 1000
    CIRCUIT right 800
    PATCH 1 left 500
    PATCH 2 right 650
    PATCH 3 left 500
    PATCH 512 left 300
    """

  loads = booth.desk.rig.feeds().map(feed => (feed.limit, feed.fixtures.sum(each => each.watts)))
  expect loads == [(1000, 1300), (800, 650), (1500, 1950)]
}

test "no lamp is left on a circuit that doesn't exist" {
  var booth = Booth(["CIRCUIT left 1000", "PATCH 1-2 left 500", "SUPPLY 900"])
  expect booth.send("PATCH 3 right 500") == "ERR no_circuit"
  expect booth.send("UNWIRE right") == "ERR no_circuit"
  expect booth.send("UNWIRE left") == "ERR circuit_in_use"
  expect booth.send("UNPATCH 1-3") == "ERR unpatched"
  booth.run(["UNPATCH 1-2", "UNWIRE left", "SUPPLY off"])
  expect booth.send("RIG") == "LIST 0"
}

test "there's room for 512 circuits" {
  var booth = Booth([])
  for name in 0..512 { expect booth.send("CIRCUIT {name} 100") == "OK" }

  expect booth.send("CIRCUIT another 100") == "ERR too_many_circuits"
  expect booth.send("CIRCUIT 0 200") == "OK"
}
