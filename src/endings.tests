expect ending("v1.2/Seat.IR.Wav") == "wav" and ending("É.É") == "É"
expect ending("v1.2/out") is none and ending("out.") == ""
