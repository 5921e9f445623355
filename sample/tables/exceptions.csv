for,case,ending
тэг,dative,т
хоёр,dative,т
гурав,dative,т
дөрөв,dative,т
арав,dative,т
жар,dative,т
ер,dative,т
наяд,dative,ад
хорь,genitive,ийн
хорь,accusative,ийг
гуч,genitive,ийн
гуч,accusative,ийг
тавь,genitive,ийн
тавь,accusative,ийг
төгрөг,dative,т
доллар,dative,т
хувь,genitive,ийн
хувь,accusative,ийг
хувь,ablative,иас
хувь,instrumental,иар
