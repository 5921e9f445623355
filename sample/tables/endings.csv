class,case,ending
a,genitive,ын
a,dative,д
a,accusative,ыг
a,ablative,аас
a,instrumental,аар
a,comitative,тай
e,genitive,ийн
e,dative,д
e,accusative,ийг
e,ablative,ээс
e,instrumental,ээр
e,comitative,тэй
o,genitive,ын
o,dative,д
o,accusative,ыг
o,ablative,оос
o,instrumental,оор
o,comitative,той
ö,genitive,ийн
ö,dative,д
ö,accusative,ийг
ö,ablative,өөс
ö,instrumental,өөр
ö,comitative,тэй
long-a,genitive,гийн
long-a,dative,д
long-a,accusative,г
long-a,ablative,гаас
long-a,instrumental,гаар
long-a,comitative,тай
long-o,genitive,гийн
long-o,dative,д
long-o,accusative,г
long-o,ablative,гоос
long-o,instrumental,гоор
long-o,comitative,той
