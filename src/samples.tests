// Inputs that several modules' tests share.
import ./input { File }
import ./network { Network }
import ./network_file

// Two feeders with 1,000 customers in all, and an open tie between their far ends:
//
//   North -CB1- A(100) -S1- B(200) -S2- C(300) ·T· D(400) -CB2- South
pub const two_feeders = """
  kind,name,feeder,customers,from,to
  substation,North,,,,
  substation,South,,,,
  section,A,F1,100,,
  section,B,F1,200,,
  section,C,F1,300,,
  section,D,F2,400,,
  switch,CB1,,,North,A
  switch,S1,,,A,B
  switch,S2,,,B,C
  switch,CB2,,,South,D
  tie,T,,,C,D
  """

pub fn sample_network() -> Network {
  network_file.read([File { name: "net.csv", text: two_feeders }])
}
