import ./samples { design_for, field, middle }
import ./survey { Survey }

test "the list has each slit's place and size, from the top down" {
  var work = Survey.new(middle)
  work.toggle_pin("rival, too")
  work.mark_ready(design_for(work, field.replace("rival", "\"rival, too\"")))
  pose = "150.0000000,0.0000000,0.0"
  expect text(work.plates[0]).lines() == [
    header,
    "north,target,0.0000,72.0000,1.0000,10.0000,1357,1410,2,no,150.0000000,0.0200000,{pose}",
    "s1,star,0.0000,36.0000,4.0000,4.0000,1192,1215,0,no,150.0000000,0.0100000,{pose}",
    "\"rival, too\",target,-36.0000,3.6000,1.0000,10.0000,1015,1068,4,yes,150.0100000,0.0010000,{pose}",
    "s2,star,0.0000,-36.0000,4.0000,4.0000,832,855,0,no,150.0000000,-0.0100000,{pose}",
    "s3,star,-18.0000,-72.0000,4.0000,4.0000,652,675,0,no,150.0050000,-0.0200000,{pose}",
  ]
}

test "only a list's own name has a number" {
  expect number_of("plate-07.csv") == 7 and number_of("plate-120.csv") == 120
  expect number_of(each("plate-7.csv", "plate-00.csv", "plate-07.csv.bak", "survey.json")) is none
}
