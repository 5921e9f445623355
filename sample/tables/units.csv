unit,word,class
₮,төгрөг,ö
$,доллар,a
%,хувь,a
