bib,name,school,division
101,Ana Diaz,Oak Hill,Large
102,Bea Cole,Oak Hill,Large
103,Cleo Park,Oak Hill,Large
104,Dina Shah,Oak Hill,Large
105,Eva Reed,Oak Hill,Large
106,Faye Novak,Oak Hill,Large
107,Gia Okoye,Oak Hill,Large
108,Hana Berg,Oak Hill,Large
201,Iris Tran,Pine Ridge,Large
202,Jo Ruiz,Pine Ridge,Large
203,Kira Hall,Pine Ridge,Large
204,Lena Kim,Pine Ridge,Large
205,Mia Moss,Pine Ridge,Large
206,Nora Bell,Pine Ridge,Large
207,Opal Ito,Pine Ridge,Large
301,Pia Ward,Elm Grove,Small
302,Quinn Lund,Elm Grove,Small
303,Rosa Cruz,Elm Grove,Small
304,Sara Nash,Elm Grove,Small
305,Tess Vega,Elm Grove,Small
401,Uma Ford,Ash Creek,Small
402,Vera Adler,Ash Creek,Small
403,Wren Chen,Ash Creek,Small
404,Xena Roy,Ash Creek,Small
405,Yara Katz,Ash Creek,Small
501,Zoe Webb,,
