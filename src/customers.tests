expect "{Id { company: :birch, name: "7" }}" == "birch-7"
expect Id.read("alder-AC-7") == Id { company: :alder, name: "AC-7" }
expect ["", "alder", "cedar-1"].all(text => Id.read(text) is none)

test "an id reads back" (id: Id) { expect Id.read("{id}") == id }
