import ./instrument { Instrument }
import ./samples { field, mark_ready, middle, toggle_pin }
import ./survey { Survey }

test "the list has each slit's place and size, from the top down" {
  var work = Survey.new(middle)
  sources = field.replace("rival", "\"rival, too\"")
  toggle_pin(edit work, "rival, too", sources)
  mark_ready(edit work, sources)
  pose = "150.0000000,0.0000000,0.0"
  expect text(work.plates[0]).lines() == [
    "name,kind,x_arcsec,y_arcsec,width_arcsec,length_arcsec,first_row,last_row,priority,pinned,ra,dec,plate_ra,plate_dec,plate_angle",
    "north,target,0.0000,72.0000,1.0000,10.0000,1357,1410,2,no,150.0000000,0.0200000,{pose}",
    "s1,star,0.0000,36.0000,4.0000,4.0000,1192,1215,0,no,150.0000000,0.0100000,{pose}",
    "\"rival, too\",target,-36.0000,3.6000,1.0000,10.0000,1015,1068,4,yes,150.0100000,0.0010000,{pose}",
    "s2,star,0.0000,-36.0000,4.0000,4.0000,832,855,0,no,150.0000000,-0.0100000,{pose}",
    "s3,star,-18.0000,-72.0000,4.0000,4.0000,652,675,0,no,150.0050000,-0.0200000,{pose}",
  ]
}

test "a slit's size is the instrument's, unless its target has a length of its own" {
  device = Instrument {
    slit_width_arcsec: 0.7,
    slit_length_arcsec: 8.5,
    star_box_arcsec: 3.25,
    required_stars: 1,
  }

  sources = """
    name,ra,dec,priority,kind,slit_arcsec
    usual,150,0.01,1,,
    long,150,0,1,,21.0001
    guide,150,-0.01,,star,30
    """
  var work = Survey.new(middle)
  mark_ready(edit work, sources, device)
  expect csv.rows(text(work.plates[0]), ',').map(row => "{row[0]} {row[4]} {row[5]}") == [
    "name width_arcsec length_arcsec",
    "usual 0.7000 8.5000",
    "long 0.7000 21.0001",
    "guide 3.2500 3.2500",
  ]
}

test "only a list's own name has a number" {
  expect number_of("plate-07.csv") == 7 and number_of("plate-120.csv") == 120
  expect number_of(each("plate-7.csv", "plate-00.csv", "plate-07.csv.bak", "survey.json")) is none
}
