import ./samples { smiles }

fn labels_of(molecule: Str, view: View = :usual) -> Text {
  smiles(molecule).atoms.map((point, atom) => label(point, atom, view)).join(" ")
}

expect labels_of("CC(=O)NCCl") == "CH₃ C O NH CH₂ Cl"
expect labels_of("C.N.O.Cl.H") == "CH₄ NH₃ H₂O HCl H₂"
expect labels_of("C#C=C.CFC.H=O") == "CH C! CH₂ CH₃ F! CH₃ H! O"
expect labels_of("OCO.NCN") == "HO CH₂ OH H₂N CH₂ NH₂"

expect labels_of("CC(=O)NCCl", :skeletal) == "● ● O NH ● Cl"
expect labels_of("C.N.O.Cl.H", :skeletal) == "CH₄ NH₃ H₂O HCl H₂"
expect labels_of("C#C=C.CFC.H=O", :skeletal) == "● C! ● ● F! ● H! O"
expect labels_of("OCO.CH", :skeletal) == "HO ● OH ● H"
