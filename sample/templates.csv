name,template
limit,"{name}, {amount:ablative} их дүн оруулна уу."
raised,Таны эрх {amount:instrumental} нэмэгдлээ.
rounded,Дүнг {amount:dative} хүргэнэ үү.
