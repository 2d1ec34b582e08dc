small 1 8bef4b70b18c bd15032fd9fd
small 2 42891bafe455 0f96ae0ad33c
small 14 6a45e7589865 aa7944b916d4
small 85 656d35483e4b 7232f12dcc48
small 20270106 3ec17da9fac4 170f4d2ff301
small 0 6ce5a55b7c77 8f1cfa5cb15c
small -1 8ac17808a218 bbf5133c047b
small -9223372036854775808 b7d6065238b0 77b70198f516
small 9223372036854775807 56640478929c 5062edc15900
medium 1 f1cfca9798fd 662720648f77
medium 42 5ee9fcb777c1 5cddfb39dea5
medium 140 0db166e8ec8e a03633a1b375
medium 0 2d42ff63756b a9e1421062a7
medium -1 fddba0360823 6db324205572
medium -9223372036854775808 43d1b242fb6d 556c4b8be467
medium 9223372036854775807 e5924cb476f6 8c67fdc8f12e
large 4 2930ab2dc3d5 41210d4e495f
large -42 652140267424 18a9458d1c52
