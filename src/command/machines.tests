// How the command matches machine names, and shows them.
import server/scenarios
import /src/main { pace_of_48, summary_of, three_weeks_at_75_percent, week_at_48 }
import /src/samples { header }

test "a Turkish machine name is the same machine with a capital" with scenarios {
  operations = """
    {header}
    1,Front buttonholes,40,ilik,,1
    2,Cuff buttonholes,15,ilik,,1
    3,Collar buttonhole,20,İlik,,2
    """
  expect summary_of(operations, "--quantity 8000 {three_weeks_at_75_percent}") == [
    "8,000 garments from 2027-01-11 to ship on 2027-01-30: 18 working days of 8 h at 75% efficiency allow 48.6 s each.",
    "Present line: Late. Station 1 is slowest at 55 s. The order is finished on 2027-02-03, 931 garments short at shipping.",
    "Proposed line: On time. Station 1 is slowest at 40 s. The order is finished on 2027-01-27.",
    "Move Cuff buttonholes (#2, 15 s) from station 1 to station 2.",
  ]
}

test "machines in capitals are matched, and keep the operations file's letters" with scenarios {
  operations = """
    {header}
    1,Bind neck,70,kılavuz,,1
    2,Attach collar,70,Düz dikiş,1,2
    3,Set sleeves,70,Κοπτοράπτης,2,3
    4,Close sides,70,Schließmaschine,3,4
    """
  stations = "station,machines\n1,KILAVUZ\n2,DÜZ DİKİŞ\n3,ΚΟΠΤΟΡΆΠΤΗΣ\n4,SCHLIESSMASCHINE\n"
  options = "--quantity 8000 {three_weeks_at_75_percent} --extra-workers 4"
  expect summary_of(operations, options, stations)[2..] == [
    "Proposed line: On time. Station 1 is slowest at 35 s. The order is finished on 2027-01-25.",
    "Add 1 worker to station 1, making 2. Machines for each: kılavuz.",
    "Add 1 worker to station 2, making 2. Machines for each: düz dikiş.",
    "Add 1 worker to station 3, making 2. Machines for each: κοπτοράπτης.",
    "Add 1 worker to station 4, making 2. Machines for each: schließmaschine.",
  ]
}

test "an added worker's machines are sorted without their accents, and leave out a spare one"
    with scenarios {
  operations = """
    {header}
    1,Sew elastic,40,zickzack,,1
    2,Close sides,45,Überwendlich,1,1
    3,Tack seams,35,riegel,2,1
    4,Press,39,bügeleisen,3,2
    """
  stations = "station,machines,workers\n1,zickzack;ÜBERWENDLICH;riegel;knopfloch,2\n2,bügeleisen,\n"
  expect summary_of(operations, "{week_at_48} --extra-workers 5", stations) == [
    pace_of_48,
    "Present line: Late. Station 1 is slowest at 60 s. The order is finished on 2027-01-19, 720 garments short at shipping.",
    "Proposed line: On time. Station 1 is slowest at 40 s. The order is finished on 2027-01-15.",
    "Add 1 worker to station 1, making 3. Machines for each: riegel, überwendlich, zickzack.",
  ]
}
