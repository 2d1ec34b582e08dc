small 1 8bef4b70b18c bd15032fd9fd
small 2 42891bafe455 0f96ae0ad33c
small 3 a8a9a7851740 64bfa62cee26
small 4 1cd358fb4337 df3e922bcc56
small 5 64f5f40189fe 8803261f0aa5
small 6 296117b81fe0 7c459127ce55
small 7 887bfd902a51 b73245391895
small 8 a99f040f5494 e7c392ea118c
small 9 40bf978279d7 f07eaac3eb05
small 10 055b0ebe4a93 ff5997f04586
small 11 e8261f888b59 ed5456b77358
small 12 8e51b4295bfd e9f501d43721
small 13 c1803050fa90 13331f63d659
small 14 6a45e7589865 aa7944b916d4
small 15 8f94415454cc 6c932fd5b1a6
small 16 b86aee241b02 0ac3b623409c
small 17 e902099479ef 4e2d9d2ffa0f
small 18 39cad49cff7a 724b18b2cc30
small 19 f401d0841f54 b7d8abaed982
small 20 5db31307e4d5 a34a5c0e0e7b
small 21 5ccb052bf9a0 852c6edc4074
small 22 45ddc739d080 876d25b29140
small 23 b96c56bdd868 df756a65c900
small 24 773c73e02072 12ac5c2f49ba
small 25 f7ef69251b6d f33c1bfa08fc
small 26 bb42f0bce36d 94a79c39cdb7
small 27 726e00fe71da 4da21a237b53
small 28 e352dead77cd 8d9127674ce3
small 29 d4298e7185eb faf7d1bafdd7
small 30 8571bbd87ddc 76dc720f239f
small 31 056eca074282 24a9f9f1ccf9
small 32 e45821f4ca38 b90acb4feada
small 33 7d4f0d7eefa5 b492b65814e4
small 34 f0d61b815cef ba5bb99dd3d4
small 35 2390e263d457 38e8e1c7f1b8
small 36 6b56ca94533e 13848ebcb53a
small 37 fcfb90be44f4 7ddbd86c78a4
small 38 036beaa48a23 26498895ff8a
small 39 858700bff71d 0b4e31f5d6af
small 40 c8b8bd2dda1e b943474ef810
small 41 e7554846cfb7 77f025aec7e4
small 42 a6e9e0de0685 6f3209db198a
small 43 f55374ff8546 2b6c5114ff9a
small 44 c7a60d6af2fb ade9b5f979de
small 45 2b711151cd83 ab43bf12d54e
small 46 74028d74bb70 aedd4e4d7717
small 47 ed7cf9280b81 47efc1a3b39c
small 48 cd45018979db 916669dd9af0
small 49 63376a083674 a5860a389364
small 50 0efb83913a74 e6f6adcca69a
small 51 57f4986f4379 9a77dd36e473
small 52 3098b55a9c02 08aaa0d8108d
small 53 36743ff46174 55e9093fc2bf
small 54 5469475e232d bd3fb5eb825e
small 55 fd5d897c3cea c288cbc50d19
small 56 19d860bed151 c169846c2d15
small 57 3bf36f643ec1 3ee722a4162b
small 58 87a9000b9ffc 57fb20c31e2f
small 59 b2f2f5adc06e 9c379b3f388d
small 60 f32d7835028b 829ab7c5ad32
small 61 35890dc3477e c239e21c5d71
small 62 bc4291c7890b a7241d337a37
small 63 86724193edce 86fb17ccc22b
small 64 ede43fb2d9a1 91d80479d29e
small 65 ef953b80ab66 ba3b49b2f44b
small 66 c7c145cc452c f4a91cd867ef
small 67 57c85b35db83 3b6ec440c3e1
small 68 893078c83a51 1734cc3d875b
small 69 8860fe81b842 8991e0a17092
small 70 b34244ae1504 b90c65e8cbd3
small 71 96bee431c635 95206aa174c8
small 72 393fdd00d75c 87d636cfdb4d
small 73 f0e0cf0e6ee9 02d27c85ed6d
small 74 1858727f27b9 e30c5c2d3f7c
small 75 ff7512a9141c 9e57a6e61b54
small 76 a67cda6849d1 b67d2dbdc21d
small 77 43a66215bc23 0ec5a878eb22
small 78 2474142e2815 ff2261fc557f
small 79 c615985cf09f 51b3542f903b
small 80 ecb0e31c9a2f e8f9cb368027
small 81 7e83f40ef9c4 e6e21637e971
small 82 73ebf8635029 142158ade9a2
small 83 095ed344dc66 a9b3255e33a8
small 84 a14628e10af9 bdde7cc85055
small 85 656d35483e4b 7232f12dcc48
small 86 5e1a2844707a 2664641b0667
small 87 2269c8e28935 f3de071025c3
small 88 26aebfd329c8 9cba787ab727
small 89 bd753bce3c4e 9cffb9802601
small 90 1a69ed79fdc7 90a0b2663fc5
small 91 70ad97a1365d 4121dd7d4fce
small 92 30d7269be371 d86597cb462b
small 93 e32b87d4f8ae 77884becba52
small 94 999bf919e558 a6ffa4ecb91d
small 95 424ea6d4a760 111fa999b39f
small 96 60497c872c0a 8d90dd312666
small 97 8ed427f21f34 56cc469546f1
small 98 b848c91447f1 ce554fd56763
small 99 2b3740b7143f d8d6d4e9c75f
small 100 23cf0a7bfe2d d99575d89441
medium 1 f1cfca9798fd 662720648f77
medium 2 2ce9d24cd9bf c11ca2b92dbd
medium 3 6e80afab5cfc b29d51882bd7
medium 4 df3f18e8c747 697de496e9d8
medium 5 c5114b520cac d63de819cd7c
medium 6 803f529c1fe9 c5a13a5f9651
medium 7 3002f859ff90 048d9c4ea2de
medium 8 953301027add 8dcb966dc1f1
medium 9 ab41cc924568 c19d68ac70d1
medium 10 61d1b2287c9b 270d820d8ad1
medium 11 42aebf958389 d11d3bd2b1ce
medium 12 c6f8b0cc58fa 4d4e436b5dde
medium 13 29069f728130 e987e10fc8b8
medium 14 3488d4565504 40426d1ea7ef
medium 15 946be1a36d26 22bf2959221b
medium 16 b17024886d34 1f17bd1efd09
medium 17 b187b303459d d826bc21f6a3
medium 18 9c88ee95519c 0f75aeb99f0a
medium 19 5b560afacfd7 88c9dc183fa5
medium 20 838da43117fc ed1a078cd7fd
medium 21 6149295c6a16 d531a6c0884c
medium 22 2179d515ff73 2a8862db7000
medium 23 71345dcd3673 3758b1c2117d
medium 24 74a9ce989117 d6e32bb3f21c
medium 25 ea45b89b5bbb 5778813cccfe
medium 26 5e79c3833693 eb4903bafdd9
medium 27 d2e466f3da6b 4f63dc150380
medium 28 0c1fac33e7c0 61f23c5c5424
medium 29 a3474e6ade51 aabfe3926119
medium 30 a6a0e5ad70d2 a1cf24906d04
medium 31 c6ccf5fb6b53 addb32becb01
medium 32 67aa474c951d a76557bf1341
medium 33 35ef0cd27706 57cc79ff8634
medium 34 034b39a708cb 89eee4cb4666
medium 35 074b3b9cebd1 aca37e32fba7
medium 36 065ddde382af 356844af1a3c
medium 37 2e380a8de002 6808b060baf8
medium 38 004d35a1211d 0912c7d18a92
medium 39 89bc04e284af e03c40c4e3ec
medium 40 c4a6ba18d08b f084ceb4ff39
medium 41 7fb7f4a8195f 990950faec45
medium 42 5ee9fcb777c1 5cddfb39dea5
medium 43 ae74748cc127 035a9738e7f6
medium 44 7a8d5ab649eb 5e26f0d5ed17
medium 45 43de0859696f f6287ad8b93f
medium 46 f6eba122b8b3 e029c0088ca6
medium 47 4aef57e94a39 7a9896955d87
medium 48 c23eacb98744 c20d5a6b283e
medium 49 056de61e1f94 2126bce221e2
medium 50 49caf86b9308 907463e546a8
medium 51 c8500dd74624 46cd2b6ccb1a
medium 52 eacd5ea70976 6918115fba1a
medium 53 86bd3f763b04 3e9db8a5da4c
medium 54 f585090068f5 56b42233c356
medium 55 a5e4e43729f3 db578c236267
medium 56 478bd9d6434f 2cc48ed0d12d
medium 57 4b1a9b622b67 5cadf036d975
medium 58 f2a352d96ec0 8feaa24ffdce
medium 59 44052130f674 7b71624a3b8e
medium 60 959e7e0baeeb bdf47fb9cd36
medium 61 00b68cf7db18 f3193f76e098
medium 62 a9b9abfc41e4 45da11e7f274
medium 63 7c6a838b8b8f eab26e821608
medium 64 ac9a86cf85c4 f15389275291
medium 65 15e90fb8c981 a67eb3dfdff3
medium 66 537a931e933c 9f7015b23f90
medium 67 803479a7031f 3580231f5b89
medium 68 6d3b685d1d6e 8f84399d6e70
medium 69 38d0591cbbda 601ca2f3d980
medium 70 487ba335afd3 21745d4aee0e
medium 71 ae690b5da14b 097a43c233c5
medium 72 6c9ea978adb7 c6d62898db32
medium 73 9c4332aa9f11 facabbeb52d4
medium 74 00680837cc68 264393fcd11a
medium 75 fa764a7d37ed 80d372542476
medium 76 ae74083072da 660cad5d21db
medium 77 1084e42df379 2d62d2d180c6
medium 78 61a93b18a863 fadc1e6e9b76
medium 79 9f27097b5129 aa5e2028c1d3
medium 80 769fdc4fd1bb 6bb54d8f68c7
medium 81 e1de8d369b89 ac251c021144
medium 82 94ded84a79f4 05787c97695e
medium 83 7a07a5e1734d 1bd7db9c6843
medium 84 b58743920d30 6b9e4973b2fb
medium 85 8d0075dd1f9a 3ba1a79f6686
medium 86 9d67461f4edf 38f2caad577a
medium 87 ad12d7dde43c 48b19aafb882
medium 88 655b5bec6c29 68af62cb20e5
medium 89 cd19dc23395e 85273378c7b5
medium 90 f0468dc3950b 5b2520171220
medium 91 ae200c50581c a642bb9555b2
medium 92 5cccc233c242 edeaa0f2f57d
medium 93 acf08cf7e20c ac4889382001
medium 94 168216c06444 fdb039d4ad0f
medium 95 7d325e58f944 8efe819dd924
medium 96 6bce10c3d4da 0bdce8317ac9
medium 97 3bd532837431 287d503ca872
medium 98 75dd2cd0cbcc 856b16ac55ee
medium 99 5444d1cd1e0c 3225f1c61ff9
medium 100 9a92dfbb83ff e956d9778fed
medium 101 ff5b318c4265 8e4764226dcb
medium 102 17f9b1efebd9 dad45dc0a78e
medium 103 4fa1ac891ced 3f773dd8fb6c
medium 104 24b9a44d07cd b798736bb443
medium 105 8672fc79d7a0 be814aa5794c
medium 106 6a65fc9862f0 1d4c2d0f5af2
medium 107 1f52409d02a1 4b5ae992d892
medium 108 b513fdde5aa2 5706fe787959
medium 109 e16bf9c52a70 aa584d5624c4
medium 110 cba4c732dcd7 e5027dff9cae
medium 111 d634072c94e0 635d86822e55
medium 112 f6c46abb727a 8e18ed274da3
medium 113 531da0e9ff5d 3eb4c9a2b46c
medium 114 5e6f202da936 279ddc268f8d
medium 115 c15757caa8c8 2883f6892c30
medium 116 a820997bc91c 4982579011fd
medium 117 85a21151fa75 abe0ee200ae5
medium 118 1cd59ecbe3e0 df133ca3c05a
medium 119 7e9edf09e33f 6ac9de3d50dc
medium 120 0890d31325fe 00a70ab9c812
medium 121 22716e2d6112 b0211d77d042
medium 122 0fb81bd0fa52 b5fecc9cdde0
medium 123 3dccf301bef8 d10d8652430b
medium 124 d66251ed9fa7 097564f2115b
medium 125 a9397ccf0294 49c6fe3cda7c
medium 126 70d90db3dea5 d67344a9ac9c
medium 127 f2f8b621438b 848b73ddb828
medium 128 f406e2269aef 66b3062c55f8
medium 129 ffa46f8cd084 5b435b464177
medium 130 cc014c57efbe 56f9bdaaab76
medium 131 b3032ead7f39 465205353b02
medium 132 d35b9bab2310 946ed43d0b86
medium 133 05c0fcee64f5 70a024db6067
medium 134 521e2f487b00 dc43e660bd8b
medium 135 793bd81626fe 6a50ca9620a5
medium 136 483743df6bae 628b9cd1a498
medium 137 e6ce30029cdd b8d7012c8860
medium 138 923170edb9a5 d498b2829c3e
medium 139 8c19f3bdbace 60ce4a753c6a
medium 140 0db166e8ec8e a03633a1b375
medium 141 e0908971faa7 8eee4e125e5f
medium 142 45057655f6c8 747e02d70e6f
medium 143 e64a280980aa c70459c8fa85
medium 144 00b6223b7692 0068ac7e0f43
medium 145 879a4896f471 1baff629dbc3
medium 146 6682f81aec23 16d51312d6c2
medium 147 b632c4265792 1b928cf0abf0
medium 148 9687b30836f5 11409fe6449b
medium 149 8099cc1f775a df2bf336264e
medium 150 a7b4fd65bac6 7d0b6164d8c0
large 1 17ee62fb77e6 f3ed4788c21b
large 2 22b6ccfbc10f 5315520f1cfd
large 3 1e56c858cb05 59fa55f3e7f5
large 4 2930ab2dc3d5 41210d4e495f
large 5 46ed63197ecf 5480762e20ce
large 6 d8766dd563da 7b21eb343311
large 7 6ae72f3d0cdb e0f82b25f006
large 8 3dd1655f1367 c96f603cc067
large 9 213203458385 135fddc2efad
large 10 d2efc2669453 050af0bb3ede
large 11 b66665929e50 f295d2f65910
large 12 4df1d769599b c218354d74c1
large 13 4277451ae2b0 ff3ed72d32d4
large 14 ab72c1cc9782 b32bab7b31d2
large 15 16fb457558e9 b61d3e7f0682
large 16 e99a55559a70 5351b8b66ee5
large 17 4d9487cc160b 40fc803f6b9f
large 18 759eb5baec45 02b7d04f788b
large 19 367a3ce7690e d542cd0969a1
large 20 cdfb776b81f1 c71c0166cc15
