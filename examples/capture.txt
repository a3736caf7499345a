TANK Raceway 1
2027-01-07 08:14:03 985.121002345678
2027-01-07 08:14:04 3D9.1C2C4D44CE
2027-01-07 08:14:07 US,+00261.0  g
2027-01-07 08:14:09 ST,+00250.4  g
2027-01-07 08:14:15 281 mm
2027-01-07 08:14:31 985.121002345701
2027-01-07 08:14:37 ST,+00198.0  g
2027-01-07 08:14:42 262 mm

# A month later, with the other reader.
TANK Raceway 2
2027-02-06 09:02:10 3D9.1C2C4D44CE
2027-02-06 09:02:16 0.3104 kg
2027-02-06 09:02:21 30.1 cm
2027-02-06 09:02:40 3D9.1C2C4D44E5
2027-02-06 09:02:52 3D9.1C2C4D4512
2027-02-06 09:02:58 ST,+00243.5  g
TANK Raceway 3
2027-02-06 09:03:30 279 mm
